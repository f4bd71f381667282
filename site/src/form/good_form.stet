// What a good form is, and what it says. Only the claims about reading it use these, and they have
// to stay clear of the reader's code, or one slip would be in both.
import ../rules/chart { Row }
import ../rules/crane_figure { CraneFigure }
import ../rules/plan { Footprint, Load, Plan }
import ../rules/scale { Ratio, Scale }
import ../rules/units { Units, Weight }
import ./draft { ChartLine, Draft, LoadLine, Setup }
import ./limits { longest_arm, longest_base_measure, max_setup_letters }
import ./numbers

spec fn says(line: ChartLine, row: Row, units: Units) -> Bool {
  numbers.length(line.radius, units) == row.radius and numbers.whole(line.capacity) == row.capacity
}

// Every line that isn't blank is a row, and there are no other rows.
pub spec fn are_rows_of(rows: [Row], lines: [ChartLine], units: Units) -> Bool {
  has_all = every line in lines {
    line.is_blank() or any row in rows { says(line, row, units) }
  }

  has_all and every row in rows {
    any line in lines { not line.is_blank() and says(line, row, units) }
  }
}

// A weight that can't be read is none, and never some other weight.
pub spec fn weight_in(text: Str) -> Weight? { Weight.of(try numbers.whole(text)) }

// Each line is the load with that number, unless it's empty.
pub spec fn are_loads_of(loads: [Load], lines: [LoadLine], units: Units) -> Bool {
  loads.size <= lines.size and every i, line in lines {
    if i < loads.size {
      loads[i].weight == weight_in(line.weight)
        and loads[i].rigging == weight_in(line.rigging)
        and loads[i].needed == numbers.length(line.needed, units)
        and (line.name.trim().is_blank() or loads[i].name == line.name.trim())
    } else {
      line == LoadLine { needed: line.needed } and numbers.length(line.needed, units) is none
    }
  }
}

pub spec fn is_footprint_of(footprint: Footprint, setup: Setup, units: Units) -> Bool {
  numbers.length(setup.spread, units) == footprint.spread
    and numbers.length(setup.front, units) == footprint.front
    and numbers.length(setup.rear, units) == footprint.rear
    and numbers.length(setup.pad, units) == footprint.pad
    and numbers.length(setup.tail_swing, units) == footprint.tail_swing
}

pub spec fn figure_of(plan: Plan, figure: CraneFigure) -> Int {
  match figure {
    :spread => plan.footprint.spread
    :front => plan.footprint.front
    :rear => plan.footprint.rear
    :pad => plan.footprint.pad
    :tail_swing => plan.footprint.tail_swing
    :hook => plan.hook
  }
}

pub spec fn is_length(text: Str, scale: Scale, longest: Int) -> Bool {
  numbers.length(text, scale.units) is some(length) and scale.outward(length) <= longest
}

pub spec fn is_good_chart(lines: [ChartLine], scale: Scale) -> Bool {
  are_good_lines(lines, scale) and any line in lines { not line.is_blank() }
}

// Each line that isn't blank can be read, and has a radius of its own.
pub spec fn are_good_lines(lines: [ChartLine], scale: Scale) -> Bool {
  every i, line in lines {
    if not line.is_blank() {
      is_length(line.radius, scale, longest_arm)
        and weight_in(line.capacity) is not none
        and every earlier in lines[..i] {
          earlier.is_blank()
            or numbers.length(earlier.radius, scale.units)
              != numbers.length(line.radius, scale.units)
        }
    }
  }
}

pub spec fn has_good_footprint(setup: Setup, scale: Scale) -> Bool {
  is_length(setup.spread, scale, longest_base_measure)
    and is_length(setup.front, scale, longest_base_measure)
    and is_length(setup.rear, scale, longest_base_measure)
    and is_length(setup.pad, scale, longest_base_measure)
    and is_length(setup.tail_swing, scale, longest_base_measure)
}

// The loads aren't in this, since no mistake in one takes the crane away.
pub spec fn is_complete(draft: Draft, units: Units) -> Bool {
  number = numbers.hundredths(draft.ratio) else return false
  ratio = Ratio.of(number) else return false
  limit = numbers.whole(draft.limit) else return false
  scale = Scale { ratio, units }
  name = draft.setup().name_on_one_line()
  not name.is_blank()
    and name.char_count() <= max_setup_letters
    and has_good_footprint(draft.setup(), scale)
    and is_good_chart(draft.setup().chart, scale)
    and weight_in(draft.setup().hook) is not none
    and 1 <= limit <= 100
}
