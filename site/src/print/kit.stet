// All that's printed for a plan: the two pieces and the working, in parts on sheets.
import ../art/arm_shape { Arm }
import ../art/base_shape { Base }
import ../art/geometry { Rect }
import ../rules/packing { Area, Extent, Figure, Part, Placed, cut, fits, stack }
import ../rules/plan { Plan }
import ./flap_label
import ./paper { Paper }
import ./working

pub data Kit { plan: Plan, paper: Paper, base: Base, arm: Arm, parts: List<Placed> }

// Each square millimeter of the box around a figure is on one of its parts.
spec fn prints_all_of(kit: Kit, figure: Figure, extent: Extent) -> Bool {
  every x: Int, y: Int {
    if extent.has(x, y) {
      any placed in kit.parts { placed.part.figure == figure and placed.part.shows(x, y) }
    }
  }
}

pub fn Kit.new(plan: Plan, paper: Paper) -> Kit {
  // The pieces that are printed are this plan's, with all that's proved of them.
  claim identical(result.plan, plan) and identical(result.arm, Arm(plan))
  claim identical(result.base, Base(plan))

  claim prints_all_of(result, :base, extent_of(result.base.bounds()))
  claim prints_all_of(result, :arm, extent_of(result.arm.bounds()))
  claim prints_all_of(result, :working, extent_of(working.bounds(result.plan)))

  // Every part is on one of the sheets that are printed, and fits the paper that was chosen.
  claim result.paper == paper and every placed in result.parts {
    0 <= placed.sheet < result.sheet_count()
      and placed.part.across.length() <= paper.area().width
      and placed.top + placed.part.down.length() <= paper.area().height
  }

  (base, arm, area) = (Base(plan), Arm(plan), paper.area())
  flap = flap_label.least_length(plan.setup_name)
  parts = cut_for_flaps(:base, extent_of(base.bounds()), area, flap)
    + cut_for_flaps(:arm, extent_of(arm.bounds()), area, flap)
    + cut_for_flaps(:working, extent_of(working.bounds(plan)), area, flap)
  stacked = stack(parts, area)
  prove every part in parts {
    any placed in stacked { placed.part == part }
  }

  Kit { plan, paper, base, arm, parts: stacked }
}

// The last row of parts may be too low for the name on its flaps, and then gets blank paper below.
fn cut_for_flaps(figure: Figure, extent: Extent, area: Area, least_flap: Int) -> List<Part> {
  claim every part in result { part.figure == figure and fits(part, area) }
  claim every x: Int, y: Int {
    if extent.has(x, y) {
      any part in result { part.shows(x, y) }
    }
  }

  parts = cut(figure, extent, area)
  last = parts[parts.size - 1]
  lacking = least_flap - last.down.length()
  if last.columns == 1 or lacking <= 0 { return parts }
  cut(figure, Extent { ..extent, bottom: extent.bottom + lacking }, area)
}

fn extent_of(bounds: Rect) -> Extent {
  Extent {
    left: bounds.x.floor().to_int_clamped(),
    right: bounds.right().ceil().to_int_clamped(),
    top: bounds.y.floor().to_int_clamped(),
    bottom: bounds.bottom().ceil().to_int_clamped(),
  }
}

pub fn Kit.sheet_count(self) -> Int { @parts[@parts.size - 1].sheet + 1 }

// For a piece, this is a distance to measure, which will be wrong if a join has slipped.
pub fn Kit.remark(self, figure: Figure) -> Text {
  match figure {
    :base => {
      (across, along) = (@on_paper(2.0 * @base.half_spread), @on_paper(@base.front + @base.rear))
      "On paper, the pads' centers are {across} apart across the truck, and {along} along it."
    }
    :arm => "On paper, it's {@on_paper(@arm.boom().width)} from the pin to the end of the boom."
    :working => working.remark(@plan)
  }
}

fn Kit.on_paper(self, millimeters: F64) -> Text {
  match @plan.scale.units {
    :metric => "{millimeters.to_fixed(1)} mm"
    :us => "{(millimeters / 25.4).to_fixed(2)} in"
  }
}
