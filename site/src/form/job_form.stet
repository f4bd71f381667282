// The form, a step at a time.
import widgets/tabs
import ./crane_form { CraneForm }
import ./drawing_form { DrawingForm }

table Step | label: Str {
  drawing  | "Drawing"
  crane    | "Crane"
}

var step = Step.drawing

pub view JobForm() {
  <section class="job-form" aria-label="The job">
    <tabs.Tabs
      id="steps"
      aria-label="Steps"
      items={Step.all}
      selected={@step}
      on.select={@step = value}
    >
      view label(tab) { {tab.label} }
    </tabs.Tabs>
    <tabs.Panel id="steps">
      match @step {
        :drawing => <DrawingForm/>
        :crane => <CraneForm/>
      }
    </tabs.Panel>
  </section>
}
