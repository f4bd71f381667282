import json { Json }

// The six figures that come with the sample crane. `on_paper` is what the pieces call each.
pub table CraneFigure | on_paper: Str {
  spread              | "outrigger spread"
  front               | "front distance"
  rear                | "rear distance"
  pad                 | "pad size"
  tail_swing          | "tail swing"
  hook                | "hook"
}

pub CraneFigure is Json
