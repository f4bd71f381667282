// What the printer gets in place of the page. It's always drawn, so that the browser's own Print
// command works as well as the button does.
import ../compare/comparison_sheet { ComparisonSheet }
import ./batch { Batch, Leaf }
import ./sheet { Sheet }

pub view Printout(batch: Batch) {
  <div class="printout light">
    for index, leaf in batch.leaves() key index {
      <div class="paper paper-{batch.paper.name}"><LeafArt batch={batch} leaf={leaf}/></div>
    }
    if batch.kits.is_empty() {
      <p>"There's no crane to print until the form is complete."</p>
    }
  </div>
}

pub view LeafArt(batch: Batch, leaf: Leaf) {
  match leaf {
    :pieces(kit, sheet) => <Sheet kit={batch.kits[kit]} index={sheet}/>
    :comparison(sheet) => if batch.comparison is some(layout) {
      <ComparisonSheet layout={layout} paper={batch.paper} index={sheet}/>
    }
  }
}
