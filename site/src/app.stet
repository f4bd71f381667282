import widgets/dialog
import ./compare/comparison_table { ComparisonTable }
import ./form/job_form { JobForm }
import ./form/setup_bar { SetupBar }
import ./job
import ./masthead { Masthead }
import ./print/print_choice
import ./print/printout { Printout }
import ./undo_keys
import ./workbench { Workbench }

view Page() {
  <div
    class="app light"
    on.keydown={undo_keys.hear(event)}
    on.beforeinput={if undo_keys.is_browsers_own(event) { event.prevent_default() }}
  >
    <Masthead/>
    <main>
      if job.is_unreadable {
        <p class="alert danger unreadable" role="alert">
          "Your saved job couldn't be read, so this is the sample. "
          "What was saved is left alone until you change something."
        </p>
      }
      <SetupBar/>
      <JobForm/>
      <section class="result" aria-label="Your paper crane">
        <Workbench plan={job.plan} batch={print_choice.to_print}/>
      </section>
      <ComparisonTable comparison={job.comparison}/>
      <p class="small-print">
        <strong>"This is only a planning aid. "</strong>
        "It knows nothing of ground, wind, height, boom clearance or power lines. The crane's own "
        "chart and the lift plan decide every lift. What you enter stays in this browser."
      </p>
    </main>
    <dialog.ConfirmDialog/>
  </div>
  <Printout batch={print_choice.to_print}/>
}
