import ../job
import ./draft { Field }
import ./entry { Advice, Entry, InchesTip, take_input }
import ./setup_bar { ChosenSetup }

pub view CraneForm() {
  live length = job.units.length_unit

  <ChosenSetup/>
  <div class="entry">
    <label for="setup">{Field.setup_name.label()}</label>
    <textarea
      id="setup"
      aria-describedby="setup-advice"
      placeholder="Crane, boom length, counterweight, outriggers"
      value={job.setup.name}
      on.input={take_input(:setup_name, value, event)}
    ></textarea>
    <Advice field={:setup_name}/>
  </div>
  <p class="tip">
    "The pin is the center of rotation. Measure to the middle of each pad."<InchesTip/>
  </p>
  <div class="pairs">
    <Entry field={:spread} unit={@length} hint="Left pad to right pad"/>
    <Entry field={:pad} unit={@length} hint="One side of a square mat"/>
    <Entry field={:front} unit={@length} hint="Along the carrier"/>
    <Entry field={:rear} unit={@length} hint="Along the carrier"/>
    <Entry field={:tail_swing} unit={@length} hint="Pin to the counterweight's farthest corner"/>
    <Entry
      field={:hook}
      unit={job.units.weight_unit}
      hint="With rope, and all else that your chart deducts"
    />
  </div>
}
