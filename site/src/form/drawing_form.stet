import ../job
import ../rules/scale { Ratio, Scale }
import ../rules/units { Units }
import ./entry { Entry }
import ./numbers

data CommonScale { key name: Text, ratio: Int }

fn common_scales(units: Units) -> List<CommonScale> {
  if units == :metric {
    return [50, 100, 200, 250, 500].map(ratio => CommonScale { name: "1:{ratio}", ratio })
  }

  [10, 20, 30, 40, 50].map(feet => CommonScale { name: "1 in = {feet} ft", ratio: feet * 12 })
    + [4, 8, 16].map(parts => CommonScale { name: "1/{parts} in = 1 ft", ratio: parts * 12 })
}

pub view DrawingForm() {
  live ratio = Ratio.of(numbers.hundredths(job.draft.ratio) else 0)

  <div class="entry">
    <span class="label">"Units"</span>
    <div class="segmented" role="group" aria-label="Units">
      for units in Units.all {
        <button aria-pressed={job.units == units} on.click={job.use_units(units)}>
          {units.label}
        </button>
      }
    </div>
    <small>"Use the units of your chart. Each keeps its own job, and nothing is converted."</small>
  </div>
  <Entry field={:ratio} prefix="1 :"/>
  <div class="choices" role="group" aria-label="Common scales">
    for common in common_scales(job.units) {
      <button
        class="small"
        aria-pressed={@ratio == common.ratio * 100}
        on.click={job.use_scale(common.ratio)}
      >
        {common.name}
      </button>
    }
  </div>
  if @ratio is some(ratio) {
    scale = Scale { ratio, units: job.units }
    <p class="tip">
      <strong class="meaning">{scale.meaning()}</strong>
      "Check that against the drawing's own scale bar. A drawing that was shrunk to fit its paper "
      "is no longer at the scale in its title block."
    </p>
  }
}
