// All that goes to the printer at once: the kits of some setups, each on sheets of its own.
import ../rules/plan { Plan }
import ./kit { Kit }
import ./paper { Paper }

pub data Batch { paper: Paper, kits: List<Kit> }

// One sheet of a batch. `kit` is a position in its kits.
pub type Leaf = pieces(kit: Int, sheet: Int)

pub fn Batch.new(plans: [Plan], paper: Paper) -> Batch {
  // Each plan gets the kit that it would get alone, in their order.
  claim result.kits.size == plans.size
    and every i, kit in result.kits { identical(kit, Kit(plans[i], paper)) }

  Batch { paper, kits: plans.map(plan => Kit(plan, paper)) }
}

pub fn Batch.leaves(self) -> List<Leaf> {
  var leaves = List<Leaf>()
  for index, kit in @kits {
    for sheet in 0..kit.sheet_count() { leaves.push(:pieces(index, sheet)) }
  }

  leaves
}
