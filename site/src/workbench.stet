// What the form has made: the crane to spin, its sheets, and the reach of each load.
import icons { Icon }
import widgets/tabs
import ./print/kit { Kit }
import ./print/preview { Preview }
import ./reach_table { ReachTable }
import ./rules/plan { Plan }
import ./rules/wording
import ./stage/stage { Stage }

table Look | label: Str {
  stage    | "Spin it"
  sheets   | "See the sheets"
}

// This isn't the view's own, since the view goes whenever a box of the form is emptied.
var look = Look.stage

pub view Workbench(kit: Kit) {
  <header>
    <tabs.Tabs
      id="looks"
      aria-label="Views"
      items={Look.all}
      selected={@look}
      on.select={@look = value}
    >
      view label(tab) { {tab.label} }
    </tabs.Tabs>
    if kit.plan.is_fictional {
      <span class="badge danger fictional">"Fictional sample chart"</span>
    }
    <button class="primary" on.click={Window.print()}>
      <Icon name={icons.printer}/>"Print {kit.sheet_count().with_noun("sheet", "sheets")}"
    </button>
  </header>
  <RiseWarning plan={kit.plan}/>
  <tabs.Panel id="looks">
    match @look {
      :stage => <Stage plan={kit.plan}/>
      :sheets => <Preview kit={kit}/>
    }
  </tabs.Panel>
  <ReachTable plan={kit.plan}/>
}

// This goes with the crane and not the form, so that it shows whichever step she's on.
view RiseWarning(plan: Plan) {
  phrases = wording.rise_warning(plan)

  if not phrases.is_empty() { <p class="alert warning rise">{phrases.join(" ")}</p> }
}
