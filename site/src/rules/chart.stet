// A crane's chart of capacity by radius, and how far out it lets a weight go.
import ./units { Length, Percent, Weight }

pub data Row { radius: Length, capacity: Weight }

// A chart has at least one row, runs outward, and lists no radius twice.
pub type Chart { pub readonly rows: List<Row> }
  claim @rows.size > 0
  claim every outer in 0..@rows.size {
    every inner in 0..outer { @rows[inner].radius < @rows[outer].radius }
  }

// Takes rows in any order. Returns none if there are none, or if a radius is listed twice.
pub fn Chart.of(rows: [Row]) -> Chart? {
  claim if result is some(chart) { is_permutation(chart.rows, rows) }

  // A good chart is never refused.
  spec has_repeat = any later in 0..rows.size {
    any earlier in 0..later { rows[earlier].radius == rows[later].radius }
  }

  claim (result is none) == (rows.is_empty() or has_repeat)

  sorted = rows.sorted_by(row => row.radius)
  if sorted.is_empty() { return none }
  for outer in 1..sorted.size {
    if sorted[outer - 1].radius == sorted[outer].radius { return none }
  }

  Chart { rows: sorted }
}

pub fn Chart.innermost(self) -> Row { @rows[0] }

// Whether the row at this position lists more than the row just before it.
fn Chart.is_rise(self, at: Int) -> Bool { at > 0 and @rows[at].capacity > @rows[at - 1].capacity }

// The same for the row at a radius. The claims use this, so that they don't share the code's test.
pub spec fn Chart.rises_at(self, radius: Int) -> Bool {
  any outer in 1..@rows.size {
    @rows[outer].radius == radius and @rows[outer].capacity > @rows[outer - 1].capacity
  }
}

// The farthest row that `gross` can be taken out to. The load passes every shorter radius on its
// way, so the first row that can't carry it stops it, whatever the rows beyond that say. A row
// that rises may be a slip, so the load can pass it, but its reach never ends there.
pub fn Chart.reach(self, gross: Size, limit: Percent) -> Row? {
  // The answer is one of the chart's own rows, and never a point between two.
  claim if result is some(found) { @rows.has(found) }

  // The crane is overloaded at no listed radius up to there.
  claim if result is some(found) {
    every row in @rows {
      row.radius > found.radius or gross * 100 <= row.capacity * limit
    }
  }

  claim if result is some(found) { not @rises_at(found.radius) }

  // No reach is given away: each row farther out rises, or is at or beyond one that's too weak.
  claim if result is some(found) {
    every row in @rows {
      row.radius <= found.radius or @rises_at(row.radius) or any weak in @rows {
        weak.radius <= row.radius and gross * 100 > weak.capacity * limit
      }
    }
  }

  claim (result is none) == (gross * 100 > @rows[0].capacity * limit)

  covered = @rows.find_where(row => gross * 100 > row.capacity * limit) else @rows.size
  if covered == 0 { return none }
  for outer in reverse 1..covered {
    if not @is_rise(outer) { return @rows[outer] }
  }

  @innermost()
}

// Whether the row at this position is the first that's at or beyond `radius`, and doesn't rise.
spec fn Chart.answers_for(self, at: Int, radius: Int) -> Bool {
  @rows[at].radius >= radius
    and not @rises_at(@rows[at].radius)
    and every row in @rows[..at] { row.radius < radius or @rises_at(row.radius) }
}

// How much of the chart it takes to carry `gross` out to `radius`, in percent and rounded up. That
// goes by the weakest row out to the first that could end such a reach.
pub fn Chart.share(self, gross: Size, radius: Length) -> Int? {
  // It's the least whole percentage of the chart that covers the load at all of those rows.
  claim every at in 0..@rows.size {
    if @answers_for(at, radius) {
      match result {
        some(percent) => @rows[..=at].all(
          row => 0 < row.capacity and gross * 100 <= row.capacity * percent
        ) and @rows[..=at].any(row => gross * 100 > row.capacity * (percent - 1))
        none => @rows[..=at].any(row => row.capacity == 0)
      }
    }
  }

  claim result is none or any at in 0..@rows.size { @answers_for(at, radius) }

  var weakest = @rows[0].capacity
  for at, row in @rows {
    invariant every passed in @rows[..at] { weakest <= passed.capacity }
    invariant weakest == @rows[0].capacity
      or any passed in @rows[..at] { weakest == passed.capacity }

    weakest = min(weakest, row.capacity)
    if row.radius >= radius and not @is_rise(at) {
      return if weakest == 0 { none } else { (gross * 100).ceil_div(weakest) }
    }
  }

  none
}

// The radii that list more than the row before, which is most often a slip in copying.
pub fn Chart.rises(self) -> List<Length> {
  // Every rise is pointed out, and nothing else is.
  claim every radius: Length { result.has(radius) == @rises_at(radius) }

  // If nothing is pointed out, no row lists more than any row nearer the pin.
  claim result.is_empty() == every outer in 0..@rows.size {
    every inner in 0..outer { @rows[outer].capacity <= @rows[inner].capacity }
  }

  var radii = List<Length>()
  for outer in 1..@rows.size {
    if @is_rise(outer) { radii.push(@rows[outer].radius) }
  }

  radii
}
