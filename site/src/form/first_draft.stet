// The form as the page saved it while a job had just one setup.
import json { Json }
import ../rules/crane_figure { CraneFigure }
import ./draft { ChartLine, LoadLine }

pub data DraftV1 is Json {
  ratio: Text = "",
  setup: Text = "",
  spread: Text = "",
  front: Text = "",
  rear: Text = "",
  pad: Text = "",
  tail_swing: Text = "",
  hook: Text = "",
  limit: Text = "100",
  chart: List<ChartLine> = [],
  loads: List<LoadLine> = [],
  own_figures: List<CraneFigure> = [],
}
