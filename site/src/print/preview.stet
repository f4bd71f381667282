// The sheets on screen, one at a time.
import icons { Icon }
import extra/zoomable { Zoomable }
import ../job
import ./kit { Kit }
import ./paper { Paper }
import ./sheet { Sheet }

pub view Preview(kit: Kit) {
  var wanted = 0
  live last = kit.sheet_count() - 1
  live shown = min(@wanted, @last)

  <Zoomable
    label="Sheets"
    class="picture preview"
    index={@shown}
    count={kit.sheet_count()}
    on.swipe={@wanted = value}
  >
    <div class="desk"><Sheet kit={kit} index={@shown}/></div>
  </Zoomable>
  <div class="stage-controls">
    <div class="segmented" role="group" aria-label="Paper">
      for paper in Paper.all {
        <button aria-pressed={paper == kit.paper} on.click={job.use_paper(paper)}>
          {paper.label}
        </button>
      }
    </div>
    <small>"Print in landscape at 100%, with “fit to page” off."</small>
    <div class="row end">
      <button
        class="icon"
        aria-label="Previous sheet"
        disabled={@shown == 0}
        on.click={@wanted = @shown - 1}
      >
        <Icon name={icons.chevron_left}/>
      </button>
      <span class="sheet-number">"{@shown + 1} of {kit.sheet_count()}"</span>
      <button
        class="icon"
        aria-label="Next sheet"
        disabled={@shown == @last}
        on.click={@wanted = @shown + 1}
      >
        <Icon name={icons.chevron_right}/>
      </button>
    </div>
  </div>
}
