import icons { Icon }
import widgets/dialog
import ./form/job_form
import ./job

action start_over(start: job.Start) {
  skip if running

  units = job.units
  if job.has_own_work() {
    count = job.draft.setups.size
    cranes = if count == 1 { "The crane, the chart" } else { "All {count} setups" }
    detail = "{cranes} and the loads that you've entered will be replaced."
    if not await dialog.confirm(
      "Replace this job?",
      detail: detail,
      accept: "Replace",
      is_destructive: true,
    ) {
      return
    }
  }

  job.start_over(units, start)
  job_form.go_to(:ratio)
}

pub view Masthead() {
  <header class="masthead">
    <img src="/crane.svg" alt=""/>
    <hgroup>
      <h1>"Paper Crane " <span>"for site plans"</span></h1>
      <p>"Print your crane to scale, pin it together, and push it around the drawing."</p>
    </hgroup>
    <div class="row">
      <button class="ghost" disabled={not job.can_undo} on.click={job.undo_step()}>
        <Icon name={icons.undo_2}/>"Undo"
      </button>
      <button class="ghost" on.click={start_over(:sample)}>"Sample"</button>
      <button class="own" on.click={start_over(:own_crane)}>"Start my own crane"</button>
    </div>
  </header>
}
