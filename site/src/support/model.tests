// A plain model of what the page says about a made-up job. It's written from the spec, and has to
// stay clear of the code in rules/, or one slip would be in both.
import ./made_up_jobs { Job, Lift, decimal, hundredth, sample_kilograms, sample_pounds }

pub fn length_text(job: Job, length: Int) -> Text {
  if length % hundredth != 0 { return "{length / 1200}' {decimal(length % 1200)}\"" }
  decimal(length / hundredth) + (if job.is_metric { " m" } else { " ft" })
}

pub fn weight_text(job: Job, weight: Int?) -> Text {
  known = weight else return "?"
  known.with_commas() + (if job.is_metric { " kg" } else { " lb" })
}

// In millimeters, and not rounded.
pub fn on_paper(job: Job, length: Int) -> F64 {
  F64(length) / F64(hundredth) * (if job.is_metric { 1000.0 } else { 304.8 }) / F64(job.ratio)
}

pub fn gross_of(job: Job, lift: Lift) -> Int? { job.hook + (try lift.rigging) + (try lift.weight) }
fn allows(job: Job, capacity: Int) -> Int { capacity * job.limit / 100 }

pub fn flags(job: Job) -> List<Text> {
  made_up = if job.is_metric { sample_kilograms[..] } else { sample_pounds[..] }
  if job.chart.any(row => made_up.has(row.1)) { ["FICTIONAL CHART · no real crane"] } else { [] }
}

// The radii that list more than the row just before them, from the pin outward.
fn rises(job: Job) -> List<Int> {
  job.chart.sorted().filter_map(row => {
    before = try job.chart.filter(other => other.0 < row.0).max()
    if row.1 > before.1 { some(row.0) } else { none }
  })
}

// The farthest row that doesn't rise, of those that the load gets to without passing one that can't
// carry it.
pub fn last_row(job: Job, lift: Lift) -> (Int, Int)? {
  gross = try gross_of(job, lift)
  covered = job.chart.filter(
    row => job.chart.all(other => other.0 > row.0 or gross <= allows(job, other.1))
  )
  covered.filter(row => not rises(job).has(row.0)).max()
}

pub fn is_held_at_first(job: Job, lift: Lift) -> Bool { last_row(job, lift) == job.chart.min() }

// What the lift uses of the chart, found by trying each percentage.
fn share_of(job: Job, gross: Int, needed: Int) -> Int? {
  end = try job.chart.filter(row => row.0 >= needed and not rises(job).has(row.0)).min()
  weakest = try job.chart.filter(row => row.0 <= end.0).map(row => row.1).min()
  if weakest == 0 { return none }
  var percent = 0
  while weakest * percent < gross * 100 { percent += 1 }

  percent
}

// The answer for a load after its reach, such as "Short by 4 m, 135% of chart".
pub fn answer(job: Job, lift: Lift) -> Text? {
  gross = gross_of(job, lift) else return "No weight"
  (mark, _) = last_row(job, lift) else return "Too heavy"
  needed = try lift.needed
  if job.chart.all(row => needed < row.0) { return "Too near" }
  share = share_of(job, gross, needed).map(percent => ", {percent.with_commas()}% of chart") else ""
  if mark >= needed {
    "Makes it{share}"
  } else {
    "Short by {length_text(job, needed - mark)}{share}"
  }
}

pub fn tally(job: Job) -> Text? {
  if job.lifts.all(lift => lift.needed is none) { return none }
  made = job.lifts.count(lift => (answer(job, lift) else "").starts_with("Makes it"))
  "Makes {made} of {job.lifts.size} lift" + (if job.lifts.size == 1 { "" } else { "s" })
}

pub fn sum(job: Job, lift: Lift) -> Text {
  (weight, rigging) = (lift.weight?.with_commas() else "?", lift.rigging?.with_commas() else "?")
  "{weight} + {rigging} + {job.hook.with_commas()} = {weight_text(job, gross_of(job, lift))}"
}

pub fn reason(job: Job, lift: Lift) -> Text {
  if gross_of(job, lift) is none { return "A weight is missing or can't be read" }
  share = if job.limit == 100 { "" } else { " ({job.limit}%)" }
  if last_row(job, lift) is some(row) {
    return "Chart allows {weight_text(job, allows(job, row.1))}{share} there"
  }

  (radius, capacity) = job.chart.sorted()[0]
  "Too heavy: chart allows {weight_text(job, allows(job, capacity))}{share} at {length_text(job, radius)}"
}

pub fn reach(job: Job, lift: Lift, lead: Str) -> Text? {
  radius = length_text(job, (try last_row(job, lift)).0)
  if is_held_at_first(job, lift) { "only at {radius}" } else { "{lead}{radius}" }
}

pub fn rise_warning(job: Job) -> Text {
  places = rises(job).map(radius => "at {length_text(job, radius)}").join(" and ")
  if places.is_empty() { return "" }
  "The capacity goes up {places}. No mark ends there. Check it against your chart."
}
