// All that goes to the printer at once: the kits of some setups, each on sheets of its own, and
// perhaps the comparison after them.
import ../compare/comparison { Comparison }
import ../compare/layout { Layout }
import ../rules/plan { Plan }
import ./kit { Kit }
import ./paper { Paper }

pub data Batch { paper: Paper, kits: List<Kit>, comparison: Layout? }

// One sheet of a batch. `kit` is a position in its kits.
pub type Leaf = pieces(kit: Int, sheet: Int) | comparison(sheet: Int)

pub fn Batch.new(plans: [Plan], comparison: Comparison?, paper: Paper) -> Batch {
  // Each plan gets the kit that it would get alone, in their order.
  claim result.kits.size == plans.size
    and every i, kit in result.kits { identical(kit, Kit(plans[i], paper)) }

  Batch {
    paper,
    kits: plans.map(plan => Kit(plan, paper)),
    comparison: if plans.is_empty() { none } else { comparison.map(it => Layout(it, paper)) },
  }
}

pub fn Batch.leaves(self) -> List<Leaf> {
  var leaves = List<Leaf>()
  for index, kit in @kits {
    for sheet in 0..kit.sheet_count() { leaves.push(:pieces(index, sheet)) }
  }

  for sheet in 0..(@comparison?.sheets.size else 0) { leaves.push(:comparison(sheet)) }

  leaves
}
