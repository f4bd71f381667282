import ./fixtures { chart_of, load_of, plan_with }
import ./units { Length, Weight }

// The hook weighs 100 kg, and the chart lists 9,000 kg at 3 m, 5,000 at 6 m and 2,000 at 10 m.
fn answer_for(weight: Weight?, needed: Length?) -> Answer {
  of(plan_with([Load { ..load_of(weight, 0), needed }]), 0)
}

test answer_for {
  none, 600  => :unweighed
  8901, 299  => :too_heavy
  4900, none => :not_asked
  4900, 299  => :too_near
  4900, 300  => :makes_it(56)
  4900, 301  => :makes_it(100)
  4900, 600  => :makes_it(100)
  4901, 600  => :short(300, 101)
  4900, 601  => :short(1, 250)
  100, 1001  => :short(1, none)
}

fn answer_on(rows: [(Length, Weight)], needed: Length) -> Answer {
  of(Plan { ..plan_with([Load { ..load_of(900, 0), needed }]), chart: chart_of(rows) }, 0)
}

test "the share passes a row that rises, and is of the weakest row on the way" {
  rows: List<(Length, Weight)> = [(300, 9000), (400, 2000), (500, 8000), (600, 4000), (700, 5000)]
  expect answer_on(rows, 500) == :makes_it(50)
  expect answer_on(rows, 700) == :short(100, none)
}

test "a capacity of zero gives no share" {
  expect answer_on([(300, 9000), (400, 0), (500, 8000), (600, 4000)], 600) == :short(300, none)
}

test "lifts are counted once any load has a needed radius" {
  load = load_of(4900, 0)
  expect lifts_made(plan_with([])) is none and lifts_made(plan_with([load])) is none
  expect lifts_made(plan_with([load, Load { ..load, needed: 601 }])) == 0
  expect lifts_made(plan_with([Load { ..load, needed: 600 }, load])) == 1
}
