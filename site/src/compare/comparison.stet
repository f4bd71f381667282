// Every load against every setup, in the words that the screen and the paper share.
import ../form/draft { Draft }
import ../form/load_reading { read_loads }
import ../form/numbers
import ../form/reading { Reading }
import ../form/sample
import ../form/titles { title_of }
import ../rules/answer
import ../rules/plan { Plan }
import ../rules/units { Units }
import ../rules/wording

pub const needs_mending = "Needs mending"

pub data LoadHeading { name: Text, need: Text? }
pub data Cell { reach: Text?, outcome: Text?, share: Text?, makes_it: Bool }

// `rises` is in phrases, and `cells` has one for each load.
pub data Answers { tally: Text?, rises: List<Text>, cells: List<Cell> }

// Each flag is in phrases too. A setup with a mistake has no answers.
pub data Column { title: Text, flags: List<List<Text>>, answers: Answers? }

pub data Comparison { caption: Text?, loads: List<LoadHeading>, columns: List<Column> }

spec fn are_answers_of(answers: Answers, plan: Plan) -> Bool {
  answers.cells.size == plan.loads.size and every index, cell in answers.cells {
    cell.reach == wording.reach(plan, index)
      and cell.outcome == wording.outcome(plan, index)
      and cell.share == wording.share(plan, index)
      and cell.makes_it == (answer.of(plan, index) is :makes_it(_))
  }
}

pub fn Comparison.new(draft: Draft, units: Units, readings: [Reading]) -> Comparison {
  require readings.size == draft.setups.size

  // Under each setup's name are its own plan's answers, or none if it has no plan.
  claim result.columns.size == readings.size and every index, column in result.columns {
    column.title == title_of(draft, index) and match readings[index].plan {
      some(plan) => column.answers is some(answers) and are_answers_of(answers, plan)
      none => column.answers is none
    }
  }

  // A setup is headed as fictional just if it lists one of the sample's capacities, even while it
  // needs mending.
  claim every index, column in result.columns {
    column.flags.has([wording.fictional_chart]) == any line in draft.setups[index].chart {
      numbers.whole(line.capacity) is some(capacity) and sample.is_made_up(capacity, units)
    }
  }

  limit = readings.filter_map(reading => reading.plan?.limit).first()
  Comparison {
    caption: limit.map(
      percent => "How far out each load may go, at up to {percent}% of each chart."
    ),
    loads: read_loads(draft.loads, units).map(load => {
      LoadHeading { name: load.name, need: wording.need(load, units) }
    }),
    columns: List.filled_by(readings.size, index => Column {
      title: title_of(draft, index),
      flags: wording.fictional_flags(sample.fictional_in(draft.setups[index], units)),
      answers: readings[index].plan.map(plan => answers_of(plan)),
    }),
  }
}

fn answers_of(plan: Plan) -> Answers {
  claim are_answers_of(result, plan)

  cells = List.filled_by(plan.loads.size, index => Cell {
    reach: wording.reach(plan, index),
    outcome: wording.outcome(plan, index),
    share: wording.share(plan, index),
    makes_it: answer.of(plan, index) is :makes_it(_),
  })

  Answers { tally: wording.tally(plan), rises: wording.rise_warning(plan), cells }
}
