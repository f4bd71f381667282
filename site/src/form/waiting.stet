// Stands in for the crane until the form can be read, so that an outdated one is never shown.
import ../job
import ./job_form

const most_listed = 6

pub view Waiting() {
  problems = job.problems.filter(problem => problem.field is not :needed(_))

  <div class="waiting">
    <img src="/crane.svg" alt=""/>
    <h2>"Not folded yet"</h2>
    <p>"The crane appears as soon as it has these."</p>
    <ul>
      for problem in problems[..min(problems.size, most_listed)] {
        <li>
          <button
            class="link"
            aria-label="Go to {problem.field.label()}"
            on.click={job_form.go_to(problem.field)}
          >
            {problem.field.label()}
          </button>
          <small>{problem.advice}</small>
        </li>
      }
    </ul>
    if problems.size > most_listed { <p>"And {problems.size - most_listed} more."</p> }
  </div>
}
