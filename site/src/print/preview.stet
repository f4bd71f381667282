// The sheets on screen, one at a time.
import icons { Icon }
import extra/zoomable { Zoomable }
import ../job
import ./batch { Batch }
import ./paper { Paper }
import ./printout { LeafArt }

pub view Preview(batch: Batch) {
  var wanted = 0
  live leaves = batch.leaves()
  live last = @leaves.size - 1
  live shown = min(@wanted, @last)

  <Zoomable
    label="Sheets"
    class="picture preview"
    index={@shown}
    count={@leaves.size}
    on.swipe={@wanted = value}
  >
    <div class="desk"><LeafArt batch={batch} leaf={@leaves[@shown]}/></div>
  </Zoomable>
  <div class="stage-controls">
    <div class="segmented" role="group" aria-label="Paper">
      for paper in Paper.all {
        <button aria-pressed={paper == batch.paper} on.click={job.use_paper(paper)}>
          {paper.label}
        </button>
      }
    </div>
    <small>"Print in landscape at 100%, with “fit to page” off."</small>
    <div class="row end">
      <button
        class="icon"
        aria-label="Previous sheet"
        disabled={@shown == 0}
        on.click={@wanted = @shown - 1}
      >
        <Icon name={icons.chevron_left}/>
      </button>
      <span class="sheet-number">"{@shown + 1} of {@leaves.size}"</span>
      <button
        class="icon"
        aria-label="Next sheet"
        disabled={@shown == @last}
        on.click={@wanted = @shown + 1}
      >
        <Icon name={icons.chevron_right}/>
      </button>
    </div>
  </div>
}
