// The job that's being planned, which is saved in the browser at every key.
import json { Json }
import storage
import extra/undo
import ./compare/comparison { Comparison }
import ./form/draft { Draft, Field, LoadLine }
import ./form/sample
import ./form/setups { read_setups }
import ./form/titles { title_of }
import ./print/paper { Paper }
import ./rules/crane_figure { CraneFigure }
import ./rules/units { Units }

// Each system of units has a job of its own, so that a figure in feet is never read as meters.
data Jobs { is_metric: Bool = true, metric: Draft, us: Draft, paper: Paper? = none }
Jobs is Json { is_saved = true }

fn Jobs.in_units(self, wanted: Units) -> edit Draft {
  if wanted == :metric { @metric } else { @us }
}

// She may pick her units after starting her own crane, and shouldn't find the sample there.
fn Jobs.clear_samples(edit self) {
  for system in Units.all {
    edit kept = @in_units(system)
    if kept == sample.draft(system) { kept = Draft.blank() }
  }
}

const samples = Jobs { metric: sample.draft(:metric), us: sample.draft(:us) }

// Only the area `:unsent` outlasts a browser that's killed. Earlier versions of the page saved in
// `:local`, so a job that's there is where she starts.
live older_jobs = storage.slot("jobs", samples)

live jobs =
  storage.slot("jobs", @older_jobs.value, area: :unsent, on.outside_change: forget_history())

// This ends at her first change, even if that couldn't be saved.
pub live is_unreadable = not @jobs.has_failed
  and (@jobs.is_unreadable or (@jobs.found is none and @older_jobs.is_unreadable))

// An older job is out of date, so it mustn't stand in for a newer one that can't be read.
live shown = if @is_unreadable { samples } else { @jobs.value }

var history = undo.History<Draft>.new(max_steps: 100)
var typing_in: Field? = none

pub live units = if @shown.is_metric { Units.metric } else { Units.us }
pub live draft = @shown.in_units(@units)
pub live setup = @draft.setup()
pub live titles = List.filled_by(@draft.setups.size, index => title_of(@draft, index))
pub live paper = @shown.paper else (if @units == :metric { Paper.a4 } else { Paper.letter })
pub live can_undo = @history.can_undo()

pub live readings = read_setups(@draft, @units)
live reading = @readings[@draft.chosen]
pub live plan = @reading.plan
pub live problems = @reading.problems
pub live comparison = Comparison(@draft, @units, @readings)
pub live fictional_figures = sample.fictional_figures(@setup, @units)

pub fn use_units(chosen: Units) {
  if chosen == @units { return }
  forget_history()
  save(it => it.is_metric = chosen == :metric)
}

pub fn use_paper(chosen: Paper) {
  if @is_unreadable and chosen == @paper { return }
  save(it => it.paper = chosen)
}

// All that she types in one visit to a box is one step for Undo.
pub fn set(field: Field, text: Str) {
  change(it => it.set(field, text), is_new_step: @typing_in != field)
  @typing_in = field
}

pub fn end_typing() { @typing_in = none }

pub fn use_scale(ratio: Int) { change(it => it.ratio = "{ratio}") }
pub fn confirm(figure: CraneFigure) { change(it => it.make_own(figure)) }
pub fn add_chart_line() { change(it => it.add_chart_line()) }
pub fn remove_chart_line(line: Int) { change(it => it.remove_chart_line(line)) }
pub fn add_load() { change(it => it.loads.push(LoadLine {})) }
pub fn remove_load(line: Int) { change(it => _ = it.loads.remove(line)) }

pub fn add_setup() { change(it => it.add_setup()) }
pub fn remove_setup() { change(it => it.remove_setup()) }

pub fn choose_setup(index: Int) {
  if index != @draft.chosen { change(it => it.chosen = index, is_new_step: false) }
}

// Whether starting over would lose anything of hers. Confirming one of the sample's figures counts.
pub fn has_own_work() -> Bool { @draft != sample.draft(@units) and not @draft.is_blank() }

pub type Start = sample | own_crane

// The caller names the units, since another tab may have switched them while she was being asked.
pub fn start_over(chosen: Units, start: Start) {
  use_units(chosen)
  match start {
    :sample => change(it => it = sample.draft(chosen))
    :own_crane => {
      change(it => it = Draft.blank())
      save(it => it.clear_samples())
    }
  }
}

// Each step was recorded with the setup that it changed chosen. One that changed only what the
// setups share leaves her where she is.
pub fn undo_step() {
  var earlier = copy @draft
  if not @history.undo(edit earlier) { return }
  if earlier.setups == @draft.setups { earlier.chosen = @draft.chosen }
  change(it => it = copy earlier, is_new_step: false)
}

// This starts from the job on her screen, and not from what another tab may have saved since.
// Otherwise a figure could land in a different row, or in the other units.
fn change(make_change: fn(edit Draft), is_new_step: Bool = true) {
  if is_new_step { @history.record(@draft) }
  @typing_in = none

  shown_units = @units
  var changed = copy @draft
  make_change(edit changed)
  save(it => _ = replace(edit it.in_units(shown_units), changed))
}

// Stored text that can't be read is left alone until she really changes something.
fn save(make_change: pure fn(edit Jobs)) {
  if not @is_unreadable { return @jobs.change(make_change) }
  var changed = samples
  make_change(edit changed)
  if changed != samples { @jobs.set(changed) }
}

fn forget_history() {
  @history.clear()
  @typing_in = none
}
