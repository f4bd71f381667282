// The form, a step at a time.
import icons { Icon }
import widgets/tabs
import ./chart_form { ChartForm }
import ./crane_form { CraneForm }
import ./draft { Field }
import ./drawing_form { DrawingForm }
import ./entry
import ./loads_form { LoadsForm }
import ../job

table Step | label: Str | first_field: Field {
  drawing  | "Drawing"  | :ratio
  crane    | "Crane"    | :setup_name
  chart    | "Chart"    | :radius(0)
  loads    | "Loads"    | :load_name(0)
}

table step_of(field: Field) -> Step {
  :ratio                               => :drawing
  :radius(_) or :capacity(_) or :limit => :chart
  :load_name(_) or :weight(_) or :rigging(_) or :needed(_) => :loads
  else                                 => :crane
}

var step = Step.drawing

pub fn go_to(field: Field) {
  @step = step_of(field)
  Window.focus(entry.id_of(field))
}

pub view JobForm() {
  <section class="job-form" aria-label="The job" on.focusin={job.end_typing()}>
    <tabs.Tabs
      id="steps"
      aria-label="Steps"
      items={Step.all}
      selected={@step}
      on.select={@step = value}
    >
      view label(tab) { {tab.label} }
    </tabs.Tabs>
    <tabs.Panel id="steps">
      match @step {
        :drawing => <DrawingForm/>
        :crane => <CraneForm/>
        :chart => <ChartForm/>
        :loads => <LoadsForm/>
      }
      if Step.all.get(Int(@step) + 1) is some(next) {
        <button class="ghost next" on.click={go_to(next.first_field)}>
          "Next: {next.label}"<Icon name={icons.arrow_right}/>
        </button>
      }
    </tabs.Panel>
  </section>
}
