import icons { Icon }
import ../job
import ../load_number { LoadNumber }
import ../rules/plan { max_loads }
import ./entry { Advice, Box, InchesTip, id_of }
import ./remove_button { RemoveButton }

pub view LoadsForm() {
  live is_full = job.draft.loads.size >= max_loads

  fn add_load() {
    job.add_load()
    Window.focus(id_of(:load_name(job.draft.loads.size - 1)))
  }

  <p class="tip">
    "Rigging is the slings, shackles and spreader. The hook block is added for you."
    <InchesTip/>
  </p>
  <div class="lines loads" tabindex="-1">
    for line in 0..job.draft.loads.size { <LoadForm line={line}/> }
  </div>
  <button disabled={@is_full} on.click={add_load()}><Icon name={icons.plus}/>"Add a load"</button>
  if @is_full {
    <small>"One arm has colors for {max_loads} loads. Print it, then enter the rest."</small>
  }
}

view LoadForm(line: Int) {
  <div class="load-line">
    <div class="load-title">
      <LoadNumber index={line}/>
      <Box field={:load_name(line)}/>
      <RemoveButton aria-label="Remove load {line + 1}" on.remove={job.remove_load(line)}/>
    </div>
    <Box field={:weight(line)} prefix="Load" unit={job.units.weight_unit}/>
    <Box field={:rigging(line)} prefix="Rigging" unit={job.units.weight_unit}/>
    <div><Advice field={:weight(line)}/></div>
    <div><Advice field={:rigging(line)}/></div>
    <div class="needed">
      <Box field={:needed(line)} prefix="Needed radius" unit={job.units.length_unit}/>
      <Advice field={:needed(line)}/>
    </div>
  </div>
}
