// What the form has made: the crane to spin, its sheets, and the reach of each load.
import icons { Icon }
import widgets/tabs
import ./form/setup_bar { ChosenSetup }
import ./form/waiting { Waiting }
import ./print/batch { Batch }
import ./print/preview { Preview }
import ./print/print_choice { LeftOut, PrintChoice }
import ./reach_table { ReachTable }
import ./rules/plan { Plan }
import ./rules/wording
import ./stage/stage { Stage }

table Look | label: Str {
  stage    | "Spin it"
  sheets   | "See the sheets"
}

// This isn't the view's own, since the view goes whenever a box of the form is emptied.
var look = Look.stage

// `plan` is the chosen setup's. The batch may have sheets even if that has a mistake.
pub view Workbench(plan: Plan?, batch: Batch) {
  <div class="result-title"><ChosenSetup/><PrintChoice/></div>
  <LeftOut/>
  if batch.kits.is_empty() { <Waiting/> } else { <Looks plan={plan} batch={batch}/> }
}

view Looks(plan: Plan?, batch: Batch) {
  <header>
    <tabs.Tabs
      id="looks"
      aria-label="Views"
      items={Look.all}
      selected={@look}
      on.select={@look = value}
    >
      view label(tab) { {tab.label} }
    </tabs.Tabs>
    if plan?.fictional.has_chart == true {
      <span class="badge danger fictional">"Fictional sample chart"</span>
    }
    <button class="primary" on.click={Window.print()}>
      <Icon name={icons.printer}/>"Print {batch.leaves().size.with_noun("sheet", "sheets")}"
    </button>
  </header>
  if plan is some(ready) { <RiseWarning plan={ready}/> }
  <tabs.Panel id="looks">
    match @look {
      :stage => if plan is some(ready) { <Stage plan={ready}/> } else { <Waiting/> }
      :sheets => <Preview batch={batch}/>
    }
  </tabs.Panel>
  if plan is some(ready) { <ReachTable plan={ready}/> }
}

// This goes with the crane and not the form, so that it shows whichever step she's on.
view RiseWarning(plan: Plan) {
  phrases = wording.rise_warning(plan)

  if not phrases.is_empty() { <p class="alert warning rise">{phrases.join(" ")}</p> }
}
