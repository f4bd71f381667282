// Opens the page with a made-up job in its boxes, in any of the ways that she might have typed it.
import random
import test_tabs { BrowserTab }
import ../form/draft { ChartLine, Draft, LoadLine, Setup }
import ../rules/crane_figure { CraneFigure }
import ./driving { open_job }
import ./made_up_jobs { Job, decimal, hundredth, inch }

// One of the ways to type a length. Which one varies with the length and the job.
fn typed(job: Job, length: Int) -> Text {
  var ways = List<Text>()
  if length % hundredth == 0 {
    number = decimal(length / hundredth)
    if job.is_metric { return number }
    ways.append([number, "{number}'", "{number} ft"])
  }

  if length % inch == 0 {
    (feet, inches) = (length / inch / 12, length / inch % 12)
    ways.append([
      "{feet}' {inches}\"",
      "{feet}’-{inches}",
      "{feet} FT {inches} in",
      "{length / inch}”",
    ])
  }

  ways[random.new(length + job.hook).below(ways.size)]
}

pub fn open_alone(job: Job) -> BrowserTab { open_setups([job], 0) }

// Opens jobs that differ only in their cranes, as the setups "Unit 7", "Unit 8" and so on.
pub fn open_setups(jobs: [Job], chosen: Int) -> BrowserTab {
  first = jobs[0]
  draft = Draft {
    ratio: decimal(first.ratio),
    limit: "{first.limit}",
    loads: first.lifts.map(lift => LoadLine {
      name: lift.name,
      weight: lift.weight?.with_commas() else "",
      rigging: lift.rigging?.with_commas() else "",
      needed: lift.needed.map(it => typed(first, it)) else "",
    }),
    setups: List.filled_by(jobs.size, i => setup_of(jobs[i], "Unit {i + 7}")),
    chosen,
  }

  open_job(draft, is_metric: first.is_metric)
}

fn setup_of(job: Job, name: Str) -> Setup {
  Setup {
    name,
    spread: typed(job, job.spread),
    front: typed(job, job.front),
    rear: typed(job, job.rear),
    pad: typed(job, job.pad),
    tail_swing: typed(job, job.tail_swing),
    hook: "{job.hook}",
    chart: job.chart.map(row => ChartLine { radius: typed(job, row.0), capacity: "{row.1}" }),
    own_figures: CraneFigure.all,
  }
}
