import ./draft { ChartLine, LoadLine }

fn sample_with(field: Field, text: Str) -> Reading {
  var draft = sample.draft(:metric)
  draft.set(field, text)
  read_draft(draft, :metric)
}

fn Reading.faulty(self) -> List<Field> { @problems.map(problem => problem.field) }

test "each sample reads as a fictional plan, with one load that's too heavy" {
  units = each(Units.metric, Units.us)
  reading = read_draft(sample.draft(units), units)
  plan = reading.plan else panic("no plan")
  expect reading.problems.is_empty() and plan.fictional.has_chart
  expect plan.marks().map(mark => mark.load) == [0, 1, 2]
}

test "each figure lands in its own place" {
  plan = sample_with(:limit, "85").plan else panic("no plan")
  expect plan.footprint
    == Footprint { spread: 640, front: 440, rear: 300, pad: 120, tail_swing: 380 }
  expect (plan.scale.ratio, plan.hook, plan.limit) == (20_000, 250, 85)
  expect plan.loads[1] == Load { name: "Rooftop chiller", weight: 3100, rigging: 220 }
}

test "a missing figure of the crane's leaves no plan, and is named" {
  field: Field = each(
    :ratio,
    :setup_name,
    :spread,
    :front,
    :rear,
    :pad,
    :tail_swing,
    :hook,
    :limit,
    :radius(2),
    :capacity(9),
  )
  reading = sample_with(field, " ")
  expect reading.plan is none and reading.faulty() == [field]
}

test "spaces that were pasted from elsewhere aren't a name" {
  spaces = each("\u{a0}", "\u{3000} \u{200b}")
  reading = sample_with(:setup_name, spaces)
  expect reading.plan is none and reading.faulty() == [:setup_name]
  expect sample_with(:load_name(1), spaces).plan.map(plan => plan.loads[1].name) == "Load 2"
}

test "a load that can't be read loses only its own mark" {
  field: Field = each(:weight(1), :rigging(1))
  reading = sample_with(field, each("", "3.1"))
  expect reading.faulty() == [field]
  expect reading.plan.map(plan => plan.marks().map(mark => mark.load)) == some([0, 2])
}

test "a needed radius is read as the chart's radii are, but is never too big to print" {
  (text, needed): (Str, Length?) = each((" ", none), ("6,5", 650), ("0.01", 1), ("999.99", 99_999))
  reading = sample_with(:needed(1), text)
  expect reading.faulty() == [] and reading.plan.map(plan => plan.loads[1].needed) == some(needed)
}

test "a mistake in a needed radius is a problem at its box, and otherwise counts as blank" {
  var draft = sample.draft(:metric)
  draft.loads.push(LoadLine {})
  field: Field = each(:needed(1), :needed(4))
  draft.set(field, each("x", "0", "6.555", "1000", "-4"))
  reading = read_draft(draft, :metric)
  expect reading.faulty() == [field]
  expect reading.plan == read_draft(sample.draft(:metric), :metric).plan
}

test "a radius can't be listed twice, however it's spelled" {
  reading = sample_with(:radius(4), "8.0")
  expect reading.plan is none and reading.faulty() == [:radius(4)]
}

test "a crane that's too big to print is refused" {
  expect sample_with(:ratio, "9.99").faulty() == [:ratio]
  expect sample_with(:ratio, "10").faulty() == [:spread]
  expect sample_with(:radius(9), "600.01").faulty() == [:radius(9)]
  expect sample_with(:radius(9), "600").faulty() == []
}

// The claims take their limits from the code, so these hold them to the README's.
test "each limit takes its last figure, and refuses the next" {
  (field, last, next): (Field, Str, Str) = each(
    (:ratio, "1250", "1250.01"),
    (:limit, "100", "101"),
    (:limit, "1", "0"),
    (:radius(0), "0.01", "0"),
    (:tail_swing, "100", "100.01"),
    (:setup_name, "É".repeat(90), "É".repeat(91)),
  )
  expect sample_with(field, last).faulty() == [] and sample_with(field, next).faulty() == [field]
}

test "blank lines are left out, but a chart needs a row" {
  var draft = sample.draft(:metric)
  draft.setup().chart.insert(0, ChartLine {})
  draft.loads.push(LoadLine {})
  expect read_draft(draft, :metric) == read_draft(sample.draft(:metric), :metric)
  draft.setup().chart.truncate(1)
  expect read_draft(draft, :metric).faulty() == [:radius(0)]
}

test "a plan is fictional until the last of the sample's capacities has gone" {
  var draft = sample.draft(:metric)
  for line in 0..9 { draft.set(:capacity(line), "9000") }

  expect read_draft(draft, :metric).plan?.fictional.has_chart == true
  draft.set(:capacity(9), "1800")
  expect read_draft(draft, :metric).plan?.fictional.has_chart == false
}

test "whatever is typed gives a plan or a problem" (draft: Draft, units: Units) {
  reading = read_draft(draft, units)
  expect reading.plan is not none or not reading.problems.is_empty()
}

fn in_feet_with(entries: [(Field, Str)]) -> Reading {
  var draft = sample.draft(:us)
  for (field, text) in entries { draft.set(field, text) }

  read_draft(draft, :us)
}

test "each box for a length takes feet and inches, but not in meters" {
  field: Field = each(:spread, :front, :rear, :pad, :tail_swing, :radius(1), :needed(2))
  reading = in_feet_with([(field, `13' 9"`)])
  expect reading.faulty() == [] and reading == in_feet_with([(field, "13.75")])
  expect sample_with(field, `13' 9"`).faulty() == [field]
}

test "no other box takes them" {
  field: Field = each(:ratio, :limit, :hook, :capacity(1), :weight(1), :rigging(1))
  expect in_feet_with([(field, each("50'", "50 in", `50' 0"`))]).faulty() == [field]
}

test "a radius in inches is listed twice only if it's the very same length" {
  expect in_feet_with([(:radius(0), `12' 6"`), (:radius(1), each("12.5", `150"`))]).faulty()
    == [:radius(1)]
  expect in_feet_with([(:radius(0), `12' 1"`), (:radius(1), each("12.08", "12.09"))]).faulty() == []
}

// At 1:240, the 50 cm that a measure may take on paper are 393 ft 8.4 in.
test "what's too big to print is the same in feet and inches" {
  expect in_feet_with([(:spread, each(`393' 8"`, "393.7"))]).faulty() == []
  expect in_feet_with([(:spread, each(`393' 9"`, "393.71"))]).faulty() == [:spread]
}

test "the sample's last capacity is fictional at any radius, however that's written" {
  capacities = List.filled_by(7, line => (Field.capacity(line), "9000"))
  radius = each("70'", `70' 0"`, `840"`, `70' 1"`)
  reading = in_feet_with(capacities + [(:radius(7), radius)])
  expect reading.plan?.fictional.has_chart == true
}
