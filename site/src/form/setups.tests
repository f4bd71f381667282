import ../support/the_day { day }

// The boxes that have a problem, in each of the day's setups under these names.
fn faults(names: [Str]) -> List<Text> {
  var draft = day
  for i, name in names { draft.setups[i].name = name }

  read_setups(draft, :metric).map(reading => {
    expect (reading.plan is none) == (reading.problems.size > 0)
    reading.problems.map(problem => problem.field.label()).join(", ")
  })
}

test "names that differ only in case or in extra spaces are a mistake in both" {
  (one, other) = each(
    ("Full outriggers", "full  OUTRIGGERS"),
    ("Full outriggers", " Full\n\u{a0}outriggers "),
    ("Flèche", "FLE\u{300}CHE"),
    ("", " "),
  )
  expect faults([one, "Jib", other]) == ["Setup name", "", "Setup name"]
}

test "any other difference is enough" { expect faults(["Jib 1", "Jib1", "Jib 11"]) == ["", "", ""] }

test "a name clashes with that of a setup that has another mistake" {
  var draft = day
  draft.set(:hook, "")
  draft.set(:setup_name, "Long boom")
  expect read_setups(draft, :metric).map(reading => reading.plan is none) == [true, false, true]
}
