// The job's setups, to choose among, add to and remove from.
import icons { Icon }
import ../job
import ./draft { max_setups }
import ./job_form
import ./remove_button { RemoveButton }

fn add_setup() {
  job.add_setup()
  job_form.go_to(:setup_name)
}

pub view SetupBar() {
  live count = job.draft.setups.size

  <section class="setups" aria-label="Setups">
    <h2>"Setups"</h2>
    <div class="choices">
      for index, title in job.titles key index { <SetupChoice index={index} title={title}/> }
    </div>
    <div class="row">
      <button disabled={@count == max_setups} on.click={add_setup()}>
        <Icon name={icons.plus}/>"Add a setup"
      </button>
      <RemoveButton
        label="Remove this setup"
        disabled={@count == 1}
        on.remove={job.remove_setup()}
      />
    </div>
  </section>
}

pub view SetupChoice(index: Int, title: Str) {
  <button
    class="setup-choice"
    aria-pressed={index == job.draft.chosen}
    on.click={job.choose_setup(index)}
  >
    {title}
  </button>
}

// This heads whatever belongs to one setup, since the bar may have scrolled out of sight.
pub view ChosenSetup() {
  (index, count) = (job.draft.chosen, job.draft.setups.size)

  if count == 1 { return }
  <p class="chosen-setup">
    <small>"Setup {index + 1} of {count}"</small>
    <strong>{job.titles[index]}</strong>
  </p>
}
