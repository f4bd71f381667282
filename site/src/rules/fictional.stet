import ./crane_figure { CraneFigure }

// What a setup still has of the sample crane, which doesn't exist. Every flag is made from this.
pub data Fictional {
  has_chart: Bool = false,  // One of the sample's capacities is enough.
  figures: List<CraneFigure> = [],
}
