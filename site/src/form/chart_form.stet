import icons { Icon }
import ../job
import ./entry { Advice, Box, Entry, InchesTip, id_of }
import ./remove_button { RemoveButton }
import ./setup_bar { ChosenSetup }

// Adds the line if it isn't there yet.
fn go_to_line(line: Int) {
  if line == job.setup.chart.size { job.add_chart_line() }
  Window.focus(id_of(:radius(line)))
}

pub view ChartForm() {
  <ChosenSetup/>
  <p class="tip">
    "Copy the one column of your crane's chart that matches this setup, for a full 360° swing."
    <InchesTip/>
  </p>
  <div class="lines" tabindex="-1">
    <div class="chart-line heads" aria-hidden="true">
      <span>"Radius"</span><span>"Gross capacity"</span>
    </div>
    for line in 0..job.setup.chart.size { <ChartLineForm line={line}/> }
  </div>
  <button on.click={go_to_line(job.setup.chart.size)}>
    <Icon name={icons.plus}/>"Add a radius"
  </button>
  <Entry
    field={:limit}
    unit="% of the chart"
    hint="Lower this if your site or company sets a limit. It holds for every setup."
  />
}

view ChartLineForm(line: Int) {
  <div class="chart-line">
    <Box
      field={:radius(line)}
      unit={job.units.length_unit}
      on.keydown.enter={Window.focus(id_of(:capacity(line)))}
    />
    <Box
      field={:capacity(line)}
      unit={job.units.weight_unit}
      on.keydown.enter={go_to_line(line + 1)}
    />
    <RemoveButton
      aria-label="Remove row {line + 1}"
      disabled={job.setup.chart.size == 1}
      on.remove={job.remove_chart_line(line)}
    />
    <Advice field={:radius(line)}/>
    <Advice field={:capacity(line)}/>
  </div>
}
