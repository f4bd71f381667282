// Reads the day's loads. No mistake in one stops that, so they're there even if no setup has a
// plan.
import ../rules/plan { Load }
import ../rules/units { Units }
import ./draft { LoadLine }
import ./good_form { are_loads_of }
import ./numbers

// Empty lines at the end are left out. Others stay, so that each load keeps its number and color.
pub fn read_loads(lines: [LoadLine], units: Units) -> List<Load> {
  claim are_loads_of(result, lines, units)

  var loads = List.filled_by(lines.size, index => read_load(lines[index], index, units))
  while loads.last() is some(last) and is_empty(lines[loads.size - 1], last) { _ = loads.pop() }

  loads
}

// Unlike the chart's radii, a needed radius isn't drawn, so it's never too big to print.
fn read_load(line: LoadLine, index: Int, units: Units) -> Load {
  name = Text(line.name.trim())
  Load {
    name: if name.is_blank() { "Load {index + 1}" } else { name },
    weight: numbers.weight(line.weight),
    rigging: numbers.weight(line.rigging),
    needed: numbers.length(line.needed, units),
  }
}

// A needed radius that can't be read counts as blank.
fn is_empty(line: LoadLine, load: Load) -> Bool {
  line.name == "" and line.weight == "" and line.rigging == "" and load.needed is none
}
