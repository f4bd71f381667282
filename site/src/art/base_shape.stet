// The base's measurements on paper. The carrier faces left, and its tag is in front of it.
import ../rules/plan { Plan }
import ../rules/scale { in_mm }
import ./geometry { Rect, disc_path }
import ./pen { cut_margin }
import ./tag { Tag, tag_padding }

const tag_width = 54.0
const neck_length = 6.0

pub data Base { half_spread: F64, front: F64, rear: F64, pad: F64, tail_swing: F64, tag: Tag }

pub fn Base.new(plan: Plan) -> Base {
  // Each measure is the plan's own, and is rounded outward, so the crane never looks smaller.
  claim identical(result.half_spread, in_mm(plan.scale.outward(plan.footprint.spread)) / 2.0)
    and identical(result.front, in_mm(plan.scale.outward(plan.footprint.front)))
    and identical(result.rear, in_mm(plan.scale.outward(plan.footprint.rear)))
    and identical(result.pad, in_mm(plan.scale.outward(plan.footprint.pad)))
    and identical(result.tail_swing, in_mm(plan.scale.outward(plan.footprint.tail_swing)))

  (scale, units, footprint) = (plan.scale, plan.scale.units, plan.footprint)
  length = units.length_text(footprint.front + footprint.rear)
  Base {
    half_spread: in_mm(scale.outward(footprint.spread)) / 2.0,
    front: in_mm(scale.outward(footprint.front)),
    rear: in_mm(scale.outward(footprint.rear)),
    pad: in_mm(scale.outward(footprint.pad)),
    tail_swing: in_mm(scale.outward(footprint.tail_swing)),
    tag: Tag(plan, tag_width, [
      "Outriggers {units.length_text(footprint.spread)} wide, {length} long",
      "Tail swing {units.length_text(footprint.tail_swing)} · Scale {scale.name()}",
    ]),
  }
}

pub fn Base.pads(self) -> List<Rect> {
  [-@front, @rear].flat_map(x => {
    [-@half_spread, @half_spread].map(y => Rect { x, y, width: 0.0, height: 0.0 }.grown(@pad / 2.0))
  })
}

// The ground that the crane stands on, to the outer edges of its pads.
pub fn Base.stance(self) -> Rect { Rect.on_axis(-@front, @rear, @half_spread).grown(@pad / 2.0) }

pub fn Base.tag_place(self) -> Rect {
  right = min(@stance().x, -@tail_swing) - neck_length
  Rect.on_axis(right - tag_width, right, @tag.height() / 2.0)
}

pub fn Base.outline(self) -> List<Text> {
  neck = Rect.on_axis(@tag_place().right(), 0.0, min(@half_spread, 3.0))
  [@stance().path(), disc_path(@tail_swing), neck.path(), @tag_place().grown(tag_padding).path()]
}

pub fn Base.bounds(self) -> Rect {
  (stance, tag) = (@stance(), @tag_place().grown(tag_padding))
  half_height = max(max(stance.bottom(), @tail_swing), tag.bottom())
  Rect.on_axis(tag.x, max(stance.right(), @tail_swing), half_height).grown(cut_margin)
}
