const area = Area { width: 200, height: 107 }

test "a figure that's too big both ways is cut into a grid, row by row" {
  parts = cut(:base, Extent { left: -200, right: 100, top: -60, bottom: 60 }, area)
  expect parts.map(
    part => (part.number, part.across.from, part.across.to, part.down.from, part.down.to)
  )
    == [
      (1, -200, -56, -60, 28), (2, -56, 100, -60, 28), (3, -200, -56, 28, 60),
      (4, -56, 100, 28, 60),
    ]
  expect parts.all(part => part.count == 4 and part.columns == 2)
}

test "strips share a sheet until it's full" {
  parts = cut(:arm, Extent { left: 0, right: 900, top: -20, bottom: 20 }, area)
  expect stack(parts, area).map(placed => (placed.sheet, placed.top))
    == [(0, 7), (0, 54), (1, 7), (1, 54), (2, 7)]
}

test "each point of a figure is on just one part" (x: u8, y: u8, right: u8, below: u8) {
  extent = Extent { left: -50, right: Int(x) + right + 1, top: -50, bottom: Int(y) + below + 1 }
  parts = cut(:base, extent, area)
  expect parts.count(
    part => part.across.from <= x < part.across.to and part.down.from <= y < part.down.to
  ) == 1
}
