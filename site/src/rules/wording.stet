// The sentences that the screen and the paper share.
import ./answer
import ./fictional { Fictional }
import ./plan { Load, Plan }
import ./units { Units }

pub const fictional_chart = "FICTIONAL CHART · no real crane"

// How far out the load at `index` may go, as the table, the key and the working give it. `lead`,
// such as "to ", goes before the radius, unless the load can't leave the chart's first one.
pub fn reach(plan: Plan, index: Int, lead: Str = "") -> Text? {
  require 0 <= index < plan.loads.size

  // The words never differ from the mark on the arm, and a load with no mark is given no reach.
  claim every mark in plan.marks() {
    if mark.load == index {
      radius = plan.scale.units.length_text(mark.radius)
      if mark.radius > plan.chart.rows[0].radius {
        result == "{lead}{radius}"
      } else {
        result == "only at {radius}"
      }
    }
  }

  claim (result is none) == every mark in plan.marks() { mark.load != index }

  :reaches(row) = plan.verdict(plan.loads[index]) else return none
  radius = plan.scale.units.length_text(row.radius)
  if row == plan.chart.innermost() { "only at {radius}" } else { "{lead}{radius}" }
}

// How a load's gross weight was found, as in "6,200 + 180 + 250 = 6,630 kg".
pub fn sum(plan: Plan, load: Load) -> Text {
  terms = [load.weight, load.rigging, plan.hook].map(weight => weight?.with_commas() else "?")
  total = plan.gross(load).map(gross => plan.scale.units.weight_text(gross)) else "?"
  "{terms.join(" + ")} = {total}"
}

// What the chart allows at a load's reach, or why it has none.
pub fn reason(plan: Plan, load: Load) -> Text {
  match plan.verdict(load) {
    :reaches(row) => "Chart allows {allowance(plan, row.capacity)} there"
    :unweighed => "A weight is missing or can't be read"
    :too_heavy => {
      row = plan.chart.innermost()
      radius = plan.scale.units.length_text(row.radius)
      "Too heavy: chart allows {allowance(plan, row.capacity)} at {radius}"
    }
  }
}

fn allowance(plan: Plan, capacity: Int) -> Text {
  weight = plan.scale.units.weight_text(capacity * plan.limit / 100)
  if plan.limit == 100 { weight } else { "{weight} ({plan.limit}%)" }
}

pub fn need(load: Load, units: Units) -> Text? { "Needs {units.length_text(try load.needed)}" }

// Whether the load at `index` gets to its needed radius, or else its warning.
pub fn outcome(plan: Plan, index: Int) -> Text? {
  require 0 <= index < plan.loads.size

  claim (result == "Makes it") == (answer.of(plan, index) is :makes_it(_))

  match answer.of(plan, index) {
    :too_heavy => "Too heavy"
    :unweighed => "No weight"
    :not_asked => none
    :too_near => "Too near"
    :makes_it(_) => "Makes it"
    :short(by, _) => "Short by {plan.scale.units.length_text(by)}"
  }
}

pub fn share(plan: Plan, index: Int) -> Text? {
  "{(try answer.of(plan, index).used()).with_commas()}% of chart"
}

pub fn tally(plan: Plan) -> Text? {
  "Makes {try answer.lifts_made(plan)} of {plan.loads.size.with_noun("lift", "lifts")}"
}

// Names every rise in the chart, in phrases that each have to stay on one line.
pub fn rise_warning(plan: Plan) -> List<Text> {
  var phrases = List<Text>()
  for i, radius in plan.chart.rises() {
    phrases.push(if i == 0 { "The capacity goes up" } else { "and" })
    phrases.push("at {plan.scale.units.length_text(radius)}")
  }

  if phrases.is_empty() { return [] }
  phrases[phrases.size - 1] += "."
  phrases + ["No mark ends there.", "Check it against your chart."]
}

// A flag for a chart that's the sample's, and one that names the figures that are. Each is in such
// phrases too.
pub fn fictional_flags(fictional: Fictional) -> List<List<Text>> {
  var flags = List<List<Text>>()
  if fictional.has_chart { flags.push([fictional_chart]) }
  if fictional.figures is [.., last] {
    others = fictional.figures[..fictional.figures.size - 1]
    flags.push(["FICTIONAL:"] + others.map(figure => "{figure.on_paper},") + [last.on_paper])
  }

  flags
}
