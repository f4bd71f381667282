// What the printer gets in place of the page. It's always drawn, so that the browser's own Print
// command works as well as the button does.
import ./kit { Kit }
import ./sheet { Sheet }

pub view Printout(kit: Kit?) {
  <div class="printout light">
    if kit is some(ready) {
      for index in 0..ready.sheet_count() {
        <div class="paper paper-{ready.paper.name}"><Sheet kit={ready} index={index}/></div>
      }
    } else {
      <p>"There's no crane to print until the form is complete."</p>
    }
  </div>
}
