// Turns the form into a plan, or says what stands in the way.
import ../rules/chart { Chart, Row }
import ../rules/crane_figure { CraneFigure }
import ../rules/plan { Footprint, Load, Plan }
import ../rules/scale { Ratio, Scale }
import ../rules/units { Length, Percent, Units, Weight }
import ./advice
import ./draft { Draft, Field }
import ./good_form {
  are_good_lines, are_loads_of, are_rows_of, figure_of, has_good_footprint, is_complete,
  is_footprint_of, is_good_chart, is_length, weight_in,
}
import ./limits { longest_arm, longest_base_measure, max_setup_letters }
import ./load_reading { read_loads }
import ./numbers
import ./sample

pub data Problem { key field: Field, advice: Text }

// A problem with a load costs just that load its mark. Any other leaves no plan at all.
pub data Reading { plan: Plan?, problems: List<Problem> }

// Reads the chosen setup.
pub fn read_draft(draft: Draft, units: Units) -> Reading {
  // The plan holds just what she typed, with each figure in its own place.
  claim if result.plan is some(plan) { are_rows_of(plan.chart.rows, draft.setup().chart, units) }
  claim if result.plan is some(plan) { are_loads_of(plan.loads, draft.loads, units) }
  claim if result.plan is some(plan) { is_footprint_of(plan.footprint, draft.setup(), units) }
  claim if result.plan is some(plan) {
    numbers.hundredths(draft.ratio) == plan.scale.ratio
      and plan.scale.units == units
      and numbers.whole(draft.setup().hook) == plan.hook
      and numbers.whole(draft.limit) == plan.limit
  }

  claim if result.plan is some(plan) { plan.setup_name == draft.setup().name_on_one_line() }

  // Each of the sample's figures that gets into the plan is flagged, unless she has made it her
  // own.
  claim if result.plan is some(plan) {
    every figure: CraneFigure {
      plan.fictional.figures.has(figure)
        == (sample.value_of_figure(figure, units) == figure_of(plan, figure)
          and not draft.setup().own_figures.has(figure))
    }
  }

  // None of the sample's capacities gets into a plan unflagged, and no other chart is flagged.
  claim if result.plan is some(plan) {
    plan.fictional.has_chart
      == any row in plan.chart.rows { sample.is_made_up(row.capacity, units) }
  }

  // A good form is never refused, and one with a mistake never gives a crane.
  claim (result.plan is not none) == is_complete(draft, units)

  // She's never left with no crane and no reason.
  claim result.plan is not none or result.problems.size > 0

  var reader = Reader { draft, units }
  plan = reader.plan()
  Reading { plan, problems: reader.problems }
}

// Each method notes a problem whenever it returns none. Each reads all its fields before it gives
// up, so that she sees every problem at once.
type Reader { draft: Draft, units: Units, problems: List<Problem> = [] }

spec fn Reader.has_noted(self, before: Reader, is_refused: Bool) -> Bool {
  identical(@draft, before.draft)
    and @units == before.units
    and @problems.size >= before.problems.size + (if is_refused { 1 } else { 0 })
}

fn Reader.plan(edit self) -> Plan? {
  scale = @scale()
  setup_name = @setup_name()
  footprint = @footprint(scale)
  hook = @weight(:hook)
  chart = @chart(scale)
  limit = @limit()
  loads = read_loads(@draft.loads, @units)
  @note_mistakes_in(loads)
  Plan {
    setup_name: try setup_name,
    scale: try scale,
    footprint: try footprint,
    hook: try hook,
    chart: try chart,
    limit: try limit,
    loads,
    fictional: sample.fictional_in(@draft.setup(), @units),
  }
}

fn Reader.note(edit self, field: Field, advice: Str) { @problems.push(Problem { field, advice }) }

fn Reader.refuse<T>(edit self, field: Field, advice: Str) -> T? {
  @note(field, advice)
  none
}

fn Reader.scale(edit self) -> Scale? {
  ratio =
    Ratio.of(numbers.hundredths(@draft.ratio) else 0) else return @refuse(:ratio, advice.for_scale)
  Scale { ratio, units: @units }
}

fn Reader.setup_name(edit self) -> Text? {
  name = @draft.setup().name_on_one_line()
  if name.is_blank() { return @refuse(:setup_name, advice.for_missing_name) }
  if name.char_count() > max_setup_letters { return @refuse(:setup_name, advice.for_long_name) }
  name
}

fn Reader.limit(edit self) -> Percent? {
  Percent.of(numbers.whole(@draft.limit) else 0) else return @refuse(:limit, advice.for_limit)
}

fn Reader.weight(edit self, field: Field) -> Weight? {
  claim result == weight_in(@draft.entry(field))
  claim @has_noted(old self, result is none)

  weight = numbers.weight(@draft.entry(field))
  if weight is none { @note_weight(field) }
  weight
}

fn Reader.note_weight(edit self, field: Field) {
  @note(field, advice.for_weight(field, @draft.entry(field), @units))
}

fn Reader.length(edit self, field: Field, scale: Scale?, longest: Int) -> Length? {
  claim if result is some(length) { numbers.length(@draft.entry(field), @units) == length }
  claim if scale is some(known) and known.units == @units {
    (result is not none) == is_length(@draft.entry(field), known, longest)
  }

  claim @has_noted(old self, result is none)

  text = @draft.entry(field)
  length = numbers.length(text, @units) else return @refuse(field, advice.for_length(text, @units))
  if scale is some(known) and known.outward(length) > longest {
    return @refuse(field, advice.for_too_big(known))
  }

  length
}

fn Reader.footprint(edit self, scale: Scale?) -> Footprint? {
  claim if result is some(footprint) { is_footprint_of(footprint, @draft.setup(), @units) }
  claim if scale is some(known) and known.units == @units {
    (result is not none) == has_good_footprint(@draft.setup(), known)
  }

  claim @has_noted(old self, result is none)

  spread = @length(:spread, scale, longest_base_measure)
  pad = @length(:pad, scale, longest_base_measure)
  front = @length(:front, scale, longest_base_measure)
  rear = @length(:rear, scale, longest_base_measure)
  tail_swing = @length(:tail_swing, scale, longest_base_measure)
  Footprint {
    spread: try spread,
    front: try front,
    rear: try rear,
    pad: try pad,
    tail_swing: try tail_swing,
  }
}

// A line that can't be read is never skipped, since it may be the one that stops a load.
fn Reader.chart(edit self, scale: Scale?) -> Chart? {
  claim if result is some(chart) { are_rows_of(chart.rows, @draft.setup().chart, @units) }
  claim if scale is some(known) and known.units == @units {
    (result is not none) == is_good_chart(@draft.setup().chart, known)
  }

  claim @has_noted(old self, result is none)

  var rows = List<Row>(), is_whole = true
  for line in 0..@draft.setup().chart.size {
    invariant if is_whole { are_rows_of(rows, @draft.setup().chart[..line], @units) }
    invariant every later in 0..rows.size {
      every earlier in 0..later { rows[earlier].radius != rows[later].radius }
    }

    invariant if scale is some(known) and known.units == @units {
      is_whole == are_good_lines(@draft.setup().chart[..line], known)
    }

    if @draft.setup().chart[line].is_blank() { continue }
    if @row(line, scale, rows) is some(row) { rows.push(row) } else { is_whole = false }
  }

  if not is_whole { return none }
  Chart.of(rows) else return @refuse(:radius(0), advice.for_empty_chart)
}

fn Reader.row(edit self, line: Int, scale: Scale?, earlier: [Row]) -> Row? {
  radius = @length(:radius(line), scale, longest_arm)
  capacity = @weight(:capacity(line))
  if earlier.any(row => row.radius == radius) {
    return @refuse(:radius(line), advice.for_repeated_radius)
  }

  Row { radius: try radius, capacity: try capacity }
}

fn Reader.note_mistakes_in(edit self, loads: [Load]) {
  claim @has_noted(old self, false)

  for line, load in loads {
    if load.weight is none { @note_weight(:weight(line)) }
    if load.rigging is none { @note_weight(:rigging(line)) }
  }

  // A line that has nothing else isn't among the loads, but its mistake is still shown.
  for line in 0..@draft.loads.size {
    text = @draft.loads[line].needed
    if loads.get(line)?.needed is none and not text.is_blank() {
      @note(:needed(line), advice.for_length(text, @units))
    }
  }
}
