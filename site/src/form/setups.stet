// Reads each setup of a job by itself, so that nothing of one can get into another's plan.
import unicode
import ../rules/units { Units }
import ./advice
import ./draft { Draft }
import ./reading { Problem, Reading, read_draft }

// The job as it would be with no other setup.
fn alone(draft: Draft, index: Int) -> Draft {
  Draft { ..draft, setups: [draft.setups[index]], chosen: 0 }
}

// Names that differ only in case or in extra spaces have one key.
fn name_key(name: Str) -> Text { unicode.name_key(unicode.words(name).join(" ")) }

spec fn has_namesake(draft: Draft, index: Int) -> Bool {
  any other, setup in draft.setups {
    other != index and name_key(setup.name) == name_key(draft.setups[index].name)
  }
}

pub fn read_setups(draft: Draft, units: Units) -> List<Reading> {
  claim result.size == draft.setups.size

  // Each reads as it would alone in the job, unless its name clashes. Then it has no plan, and a
  // problem at its name.
  claim every index, reading in result {
    if has_namesake(draft, index) {
      reading.plan is none and any problem in reading.problems { problem.field == :setup_name }
    } else {
      identical(
        reading,
        read_draft(
          Draft {
            ratio: draft.ratio,
            limit: draft.limit,
            loads: draft.loads,
            setups: [draft.setups[index]],
          },
          units,
        ),
      )
    }
  }

  keys = draft.setups.map(setup => name_key(setup.name))
  List.filled_by(keys.size, index => {
    reading = read_draft(alone(draft, index), units)
    is_taken = keys[..index].has(keys[index]) or keys[index + 1..].has(keys[index])
    if is_taken { with_clash(reading) } else { reading }
  })
}

// A name that's missing or too long already has its problem.
fn with_clash(take reading: Reading) -> Reading {
  var problems = take reading.problems
  if not problems.any(problem => problem.field == :setup_name) {
    problems.insert(0, Problem { field: :setup_name, advice: advice.for_taken_name })
  }

  Reading { plan: none, problems }
}
