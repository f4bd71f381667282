// The form, a step at a time.
import widgets/tabs
import ./chart_form { ChartForm }
import ./crane_form { CraneForm }
import ./drawing_form { DrawingForm }
import ./loads_form { LoadsForm }

table Step | label: Str {
  drawing  | "Drawing"
  crane    | "Crane"
  chart    | "Chart"
  loads    | "Loads"
}

var step = Step.drawing

pub view JobForm() {
  <section class="job-form" aria-label="The job">
    <tabs.Tabs
      id="steps"
      aria-label="Steps"
      items={Step.all}
      selected={@step}
      on.select={@step = value}
    >
      view label(tab) { {tab.label} }
    </tabs.Tabs>
    <tabs.Panel id="steps">
      match @step {
        :drawing => <DrawingForm/>
        :crane => <CraneForm/>
        :chart => <ChartForm/>
        :loads => <LoadsForm/>
      }
    </tabs.Panel>
  </section>
}
