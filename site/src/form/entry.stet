// One box of the form, with its unit and whatever is wrong with it.
import ../job
import ../undo_keys
import ./draft { Field, box_of }
import ./limits { max_name_letters }
import ./numbers

pub fn id_of(field: Field) -> HtmlName {
  match field {
    :ratio => "ratio"
    :setup_name => "setup"
    :spread => "spread"
    :front => "front"
    :rear => "rear"
    :pad => "pad"
    :tail_swing => "tail-swing"
    :hook => "hook"
    :limit => "limit"
    :radius(line) => "radius-{line}"
    :capacity(line) => "capacity-{line}"
    :load_name(line) => "load-name-{line}"
    :weight(line) => "weight-{line}"
    :rigging(line) => "rigging-{line}"
    :needed(line) => "needed-{line}"
  }
}

// The browser doesn't always ask before its own undo. The box then goes back to the job's text.
pub fn take_input(field: Field, text: Str, input: TextEvent) {
  if not undo_keys.is_browsers_own(input) { job.set(field, text) }
}

table placeholder_of(field: Field) -> Str {
  :load_name(_) => "What is it?"
  :needed(_)    => "optional"
  else          => ""
}

pub view Entry(field: Field, unit: Str = "", hint: Str = "", prefix: Str = "") {
  live fictional = job.fictional_figures.first_where(figure => box_of(figure) == field)

  <div class="entry" class.made-up={@fictional is not none} tabindex="-1">
    <label for={id_of(field)}>{field.label()}</label>
    <Box field={field} unit={unit} prefix={prefix}/>
    if @fictional is some(figure) {
      <div class="row">
        <span class="badge danger">"Fictional"</span>
        <button
          class="small"
          aria-label="{field.label()}: it's mine too"
          on.click={job.confirm(figure)}
        >
          "It's mine too"
        </button>
      </div>
    }
    if not hint.is_empty() { <small>{hint}</small> }
    <Advice field={field}/>
  </div>
}

pub view Box(field: Field, unit: Str = "", prefix: Str = "", ...input) {
  live text = job.draft.entry(field)
  live is_wrong = job.problems.any(problem => problem.field == field) and not @text.is_blank()
  live takes_inches = job.units == :us and field.is_length()

  // A phone's number pad has no marks for feet and inches.
  live needs_letters = field is :load_name(_) or @takes_inches

  // Beside 30", an "ft" would mislead.
  live has_own_unit = @takes_inches and numbers.has_mark(@text)

  <div class="input">
    if not prefix.is_empty() { <span>{prefix}</span> }
    <input
      id={id_of(field)}
      aria-label={field.label()}
      aria-invalid={@is_wrong}
      aria-describedby="{id_of(field)}-advice"
      autocomplete="off"
      spellcheck={if @takes_inches { some(false) } else { none }}
      inputmode={if @needs_letters { "text" } else { "decimal" }}
      maxlength={max_name_letters}
      placeholder={placeholder_of(field)}
      value={@text}
      on.input={take_input(field, value, event)}
      ...
    />
    if not unit.is_empty() and not @has_own_unit { <span>{unit}</span> }
  </div>
}

// Ends a tip that's above some boxes for lengths.
pub view InchesTip() {
  if job.units == :us {
    " Lengths can be in feet and inches, such as 13'\u{a0}9\" or 30\"."
  }
}

// A box that's only empty gets a quiet prompt, and not a red one.
pub view Advice(field: Field) {
  problem = job.problems.first_where(it => it.field == field) else return

  <small
    id="{id_of(field)}-advice"
    class="advice"
    class.danger={not job.draft.entry(field).is_blank()}
  >
    {problem.advice}
  </small>
}
