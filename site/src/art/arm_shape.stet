// The arm's measurements on paper. It points right, and ends in a tag with the key to its colors.
import ../rules/plan { Mark, Plan, is_within_chart }
import ../rules/scale { Scale, in_mm }
import ../rules/units { Length }
import ../rules/wording
import ./geometry { Rect, disc_path, x_on_circle }
import ./lettering
import ./pen { cut_margin }
import ./tag { Tag, tag_padding }

pub const tag_width = 70.0
pub const key_line_height = 4.8
pub const tick_label_size = 2.4

const badge_pitch = 4.4
const margin_height = 6.0  // The strips beside the boom, for the badges and the ticks.
const half_outline = 0.2
const tick_length = 1.6
const hook_length = 9.0

// A stretch of color that ends at a reach. The loads that share that reach get a stripe each.
pub data Band { key radius: Length, from: F64, to: F64, loads: List<Int> }

// A load's number, at `x` above the boom, with a line to the mark at `mark`. `rise` is how far its
// row is above the lowest. A load that can't leave the chart's first radius has this and no band.
pub data Badge { key load: Int, x: F64, rise: F64, mark: F64 }

// An arc of the circle that's `at` from the pin. It runs from the boom's edge to (`x`, `y`), and
// its label goes under that end. A circle that's inside the boom has nothing to draw.
pub data Tick { key radius: Length, at: F64, x: F64, y: F64, label: Text? }

fn half_label_width(label: Str) -> F64 { lettering.width(label, tick_label_size) / 2.0 + 0.5 }
fn Tick.left(self) -> F64 { @x - half_label_width(@label else "") }

pub data Arm {
  tail_swing: F64,
  half_width: F64,
  bands: List<Band>,  // These and the ticks run outward.
  badges: List<Badge>,
  ticks: List<Tick>,
  tag: Tag,
  load_count: Int,
}

spec fn ends_at(band: Band, mark: Mark) -> Bool {
  band.radius == mark.radius and identical(band.to, in_mm(mark.on_paper))
}

// Each mark has a band that ends at it and carries its load, and no band carries any other.
spec fn show_just(bands: [Band], marks: [Mark]) -> Bool {
  has_all = every mark in marks {
    any band in bands { ends_at(band, mark) and band.loads.has(mark.load) }
  }

  has_all and every band in bands {
    band.loads.size > 0 and every load in band.loads {
      any mark in marks { mark.load == load and ends_at(band, mark) }
    }
  }
}

// Each band starts where the last one ends, and stands for a greater radius.
spec fn run_outward(bands: [Band]) -> Bool {
  every i in 1..bands.size {
    bands[i - 1].radius < bands[i].radius and identical(bands[i].from, bands[i - 1].to)
  }
}

spec fn points_at(badge: Badge, mark: Mark) -> Bool {
  badge.load == mark.load and identical(badge.mark, in_mm(mark.on_paper))
}

// Each mark has its load's badge, and there are no others.
spec fn point_at_just(badges: [Badge], marks: [Mark]) -> Bool {
  badges.size == marks.size and every mark in marks {
    any badge in badges { points_at(badge, mark) }
  }
}

spec fn stands_for(tick: Tick, radius: Length, scale: Scale) -> Bool {
  tick.radius == radius
    and identical(tick.at, in_mm(scale.inward(radius)))
    and (tick.label is none or tick.label == scale.units.tick_text(radius))
}

pub fn Arm.new(plan: Plan) -> Arm {
  spec beyond_first = plan.marks().filter(mark => mark.radius > plan.chart.rows[0].radius)
  claim show_just(result.bands, beyond_first) and run_outward(result.bands)
  claim point_at_just(result.badges, plan.marks())

  // No load's color ends anywhere but at a radius that the chart covers it out to.
  claim every band in result.bands {
    identical(band.to, in_mm(plan.scale.inward(band.radius))) and every load in band.loads {
      0 <= load < plan.loads.size and is_within_chart(plan, plan.loads[load], band.radius)
    }
  }

  // No color lies inside the chart's shortest radius: the bands start there, and end beyond it.
  claim if result.bands.first() is some(first) {
    identical(first.from, in_mm(plan.scale.inward(plan.chart.rows[0].radius)))
  }

  claim every band in result.bands { band.radius > plan.chart.rows[0].radius }

  // The ticks are the chart's radii, each under its own label or none.
  claim result.ticks.size == plan.chart.rows.size
    and every i, tick in result.ticks { stands_for(tick, plan.chart.rows[i].radius, plan.scale) }

  claim identical(result.tail_swing, in_mm(plan.scale.outward(plan.footprint.tail_swing)))

  (scale, units) = (plan.scale, plan.scale.units)
  tail_swing = in_mm(scale.outward(plan.footprint.tail_swing))
  half_width = (tail_swing * 0.3).clamp(3.0, 9.0)
  ticks = ticks_of(plan, half_width)
  (marks, first_radius) = (plan.marks(), plan.chart.innermost().radius)
  bands = bands_of(marks.filter(mark => mark.radius > first_radius), ticks[0].at)
  prove every band in bands {
    any mark in marks { mark.load == band.loads[0] and ends_at(band, mark) }
  }

  facts =
    "Scale {scale.name()} · Hook {units.weight_text(plan.hook)} · Up to {plan.limit}% of chart"
  nearest = "No load may go nearer than {units.length_text(first_radius)}"
  var tag = Tag(plan, tag_width, [facts, "Weights include the hook and rigging", nearest])
  tag.add_doubt(wording.rise_warning(plan))
  Arm {
    tail_swing,
    half_width,
    bands,
    badges: badges_of(marks),
    ticks,
    tag,
    load_count: plan.loads.size,
  }
}

fn bands_of(marks: [Mark], start: F64) -> List<Band> {
  proved require every one in marks {
    every other in marks { one.radius != other.radius or one.on_paper == other.on_paper }
  }

  claim show_just(result, marks) and run_outward(result)
  claim if result.size > 0 { identical(result[0].from, start) }

  sorted = marks.sorted_by(it => it.radius)
  var bands = List<Band>()
  for at, mark in sorted {
    invariant show_just(bands, sorted[..at]) and run_outward(bands)
    invariant if at == 0 { bands.is_empty() } else { bands.last()?.radius == sorted[at - 1].radius }

    spec before = bands
    if bands.last()?.radius != mark.radius {
      (from, to) = (bands.last()?.to else start, in_mm(mark.on_paper))
      bands.push(Band { radius: mark.radius, from, to, loads: [] })
    }

    bands[bands.size - 1].loads.push(mark.load)
    prove ends_at(bands[bands.size - 1], mark) and bands[bands.size - 1].loads.has(mark.load)
    prove every i, band in before {
      bands[i].radius == band.radius
        and identical(bands[i].to, band.to)
        and every load in band.loads { bands[i].loads.has(load) }
    }
  }

  bands
}

// A badge beyond its mark would suggest more reach than there is. So badges that would overlap move
// in toward the pin, and start another row when they get there.
fn badges_of(marks: [Mark]) -> List<Badge> {
  claim point_at_just(result, marks)

  sorted = marks.sorted_by(it => it.radius)
  var badges = List<Badge>(), row = 0, free_to = F64.infinity()
  for index, mark in reverse sorted {
    invariant badges.size == sorted.size - index
      and every i, badge in badges { points_at(badge, sorted[sorted.size - 1 - i]) }

    at = in_mm(mark.on_paper)
    if free_to < badge_pitch {
      row += 1
      free_to = at
    }

    x = min(at, free_to)
    badges.push(Badge { load: mark.load, x, rise: F64(row) * badge_pitch, mark: at })
    free_to = x - badge_pitch
  }

  badges.reversed()
}

// Each listed radius has a tick, and a label if the tick gets that far and there's room.
fn ticks_of(plan: Plan, edge: F64) -> List<Tick> {
  var ticks = List<Tick>(), taken_from = F64.infinity()
  for index, row in reverse plan.chart.rows {
    invariant ticks.size == plan.chart.rows.size - index and every i, tick in ticks {
      stands_for(tick, plan.chart.rows[plan.chart.rows.size - 1 - i].radius, plan.scale)
    }

    at = in_mm(plan.scale.inward(row.radius))
    y = min(at, edge + tick_length)
    (x, label) = (x_on_circle(at, y), plan.scale.units.tick_text(row.radius))
    has_label = at >= edge + tick_length and x + half_label_width(label) <= taken_from
    if has_label { taken_from = x - half_label_width(label) }
    ticks.push(Tick { radius: row.radius, at, x, y, label: if has_label { label } else { none } })
  }

  ticks.reversed()
}

// The boom ends at the chart's last radius.
pub fn Arm.boom(self) -> Rect { Rect.on_axis(0.0, @ticks[@ticks.size - 1].at, @half_width) }

// Where the crane's own yellow gives way to the loads' colors.
pub fn Arm.body_end(self) -> F64 { @ticks[0].at }

// At a small scale the turntable shrinks, so that it hides neither a mark nor the counterweight.
pub fn Arm.turntable_radius(self) -> F64 {
  min(min(@half_width, max(@body_end() - half_outline, 0.0)), -@deck().x)
}

pub fn Arm.half_counterweight(self) -> F64 { min(@tail_swing * 0.5, 25.0) }

// The counterweight's back is an arc of the tail swing, so it shows the real clearance as it turns.
pub fn Arm.counterweight(self) -> Text {
  half = @half_counterweight()
  (back, front) = (-x_on_circle(@tail_swing, half), -@tail_swing * 0.6)
  "M{front} {-half}H{back}A{@tail_swing} {@tail_swing} 0 0 0 {back} {half}H{front}z"
}

pub fn Arm.deck(self) -> Rect { Rect.on_axis(-@tail_swing * 0.6, 0.0, @half_width) }

// The boom with its margins, which start as far out as they can so as not to hide the base.
fn Arm.strip(self) -> Rect {
  lefts = @ticks.map(tick => tick.left()) + @badges.map(badge => badge.x - 4.0)
  left = lefts.min() else panic("an arm has a tick")
  rise = @badges.first()?.rise else 0.0
  strip = Rect.on_axis(left, @boom().right() + hook_length, @half_width + margin_height)
  Rect { ..strip, y: strip.y - rise, height: strip.height + rise }
}

pub fn Arm.tag_place(self) -> Rect {
  left = @strip().right()
  Rect.on_axis(left, left + tag_width, (@tag.height() + F64(@load_count) * key_line_height) / 2.0)
}

pub fn Arm.outline(self) -> List<Text> {
  [@deck(), @boom(), @strip(), @tag_place().grown(tag_padding)].map(rect => rect.path())
    + [@counterweight(), disc_path(@half_width)]
}

pub fn Arm.bounds(self) -> Rect {
  (strip, tag) = (@strip(), @tag_place().grown(tag_padding))
  left = min(-max(@tail_swing, @half_width), strip.x)
  half_height = max(max(-strip.y, tag.bottom()), @half_counterweight())
  Rect.on_axis(left, tag.right(), half_height).grown(cut_margin)
}
