// Whether she prints the chosen setup or all of them. It's picked ahead of time, so that the
// preview and the browser's own Print command follow it.
import ../job
import ./batch { Batch }

table Scope   | label: Str {
  chosen      | "This setup"
  every_setup | "All setups"
}

var scope = Scope.chosen
live has_choice = job.draft.setups.size > 1
live prints_all = @has_choice and @scope == :every_setup
live plans = if @prints_all { job.readings.map(reading => reading.plan) } else { [job.plan] }

pub live to_print =
  Batch(@plans.filter_map(plan => plan), if @prints_all { job.comparison } else { none }, job.paper)

pub view PrintChoice() {
  if not @has_choice { return }
  <div class="row print-choice">
    <span class="muted">"To print"</span>
    <div class="segmented" role="group" aria-label="To print">
      for choice in Scope.all {
        <button aria-pressed={@scope == choice} on.click={@scope = choice}>{choice.label}</button>
      }
    </div>
  </div>
}

pub view LeftOut() {
  if not @prints_all { return }
  for index, plan in @plans key index {
    if plan is not none { continue }
    <p class="alert danger left-out" role="alert">
      "“{job.titles[index]}” needs mending, so its pieces are left out of the print."
    </p>
  }
}
