import ./fixtures { load_of, plan_with }

test "the hook and the rigging both count" {
  // With the hook's 100 kg, the first comes to the 5,000 kg that the chart lists at 6 m.
  plan = plan_with([load_of(4700, 200), load_of(4700, 201), load_of(4701, 200)])
  expect plan.marks().map(mark => mark.radius) == [600, 300, 300]
}

test "a mark is at its radius, to scale" {
  expect plan_with([load_of(500, 0)]).marks() == [Mark { load: 0, radius: 1000, on_paper: 50_000 }]
}

test "a load that's too heavy has no mark, and the next keeps its own number" {
  plan = plan_with([load_of(8901, 0), load_of(8900, 0)])
  expect plan.verdict(plan.loads[0]) == :too_heavy
  expect plan.marks().map(mark => mark.load) == [1]
}

test "a missing weight isn't taken for zero" {
  plan = plan_with([load_of(500, none), load_of(none, 50)])
  expect plan.loads.all(load => plan.verdict(load) == :unweighed)
  expect plan.marks().is_empty()
}
