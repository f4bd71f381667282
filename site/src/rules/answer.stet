// Whether a setup takes each load to the radius that it has to reach.
import ./plan { Load, Plan, is_within_chart }

// `used` is how much of the chart the lift uses, in percent. `by` is in a Length's steps.
pub type Answer =
  | too_heavy
  | unweighed
  | not_asked
  | too_near
  | makes_it(used: Int?)
  | short(by: Int, used: Int?)

pub fn Answer.used(self) -> Int? {
  match self {
    :makes_it(used) | :short(_, used) => used
    else => none
  }
}

pub fn of(plan: Plan, index: Int) -> Answer {
  require 0 <= index < plan.loads.size

  spec asked = plan.loads[index]
  spec first = plan.chart.rows[0].radius

  // It makes it just when the needed radius lies from the chart's first radius out to its mark.
  claim (result is :makes_it(_))
    == (asked.needed is some(radius)
      and any mark in plan.marks() { mark.load == index and first <= radius <= mark.radius })

  // "Makes it" invites no overload, and is never beside a percentage over her limit.
  claim if result is :makes_it(used) {
    asked.needed is some(radius)
      and is_within_chart(plan, asked, radius)
      and (used else 0) <= plan.limit
  }

  // A load with no mark gets its own warning, and no other load gets one.
  claim (result == :too_heavy) == (plan.verdict(asked) == :too_heavy)
  claim (result == :unweighed) == (plan.verdict(asked) == :unweighed)

  claim every mark in plan.marks() {
    if mark.load == index {
      match asked.needed {
        none => result == :not_asked
        some(radius) if radius < first => result == :too_near
        some(radius) => {
          used = plan.chart.share(plan.gross(asked) else 0, radius)
          if radius <= mark.radius {
            result == :makes_it(used)
          } else {
            result == :short(radius - mark.radius, used)
          }
        }
      }
    }
  }

  load = plan.loads[index]
  gross = plan.gross(load) else return :unweighed
  :reaches(row) = plan.verdict(load) else return :too_heavy
  needed = load.needed else return :not_asked
  if needed < plan.chart.innermost().radius { return :too_near }
  used = plan.chart.share(gross, needed)
  if needed <= row.radius { :makes_it(used) } else { :short(needed - row.radius, used) }
}

// How many of the loads make it, or none if no load has a needed radius.
pub fn lifts_made(plan: Plan) -> Int? {
  claim (result is none) == every load in plan.loads { load.needed is none }
  claim if result is some(count) {
    count == range_list(0, plan.loads.size).count(index => of(plan, index) is :makes_it(_))
  }

  if plan.loads.all(load => load.needed is none) { return none }
  var made = 0
  for index in 0..plan.loads.size {
    if of(plan, index) is :makes_it(_) { made += 1 }
  }

  made
}
