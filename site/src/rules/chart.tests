import ./fixtures { chart_of }

fn radius_for(rows: [(Length, Weight)], gross: Size, limit: Percent = 100) -> Length? {
  chart_of(rows).reach(gross, limit)?.radius
}

const falling: List<(Length, Weight)> = [(300, 9000), (600, 5000), (1000, 2000)]

test "a weight between two rows is rounded inward" {
  expect radius_for(falling, 2001) == 600
  expect radius_for(falling, 4999) == 600
}

test "a weight that equals a capacity may go to that radius" {
  expect radius_for(falling, 5000) == 600
  expect radius_for(falling, 5001) == 300
}

test "a light load stops where the chart does" { expect radius_for(falling, 1) == 1000 }

test "a load that's too heavy has no reach" { expect radius_for(falling, 9001) is none }

test "a limit below 100% pulls the reach in" {
  expect radius_for(falling, 4000, limit: 80) == 600
  expect radius_for(falling, 4001, limit: 80) == 300
}

test "a load doesn't jump over a dip in the chart" {
  expect radius_for([(300, 9000), (600, 500), (1000, 2000)], 1000) == 300
  expect radius_for([(300, 900), (600, 5000)], 1000) is none
}

test "a load may pass a row that rises, but steps inward rather than end at one" {
  rows: List<(Length, Weight)> = [(300, 9000), (400, 5000), (500, 5001), (600, 5002), (700, 4000)]
  expect radius_for(rows, 4000) == 700
  expect radius_for(rows, 4001) == 400
}

test "only the row just before counts, and an equal row doesn't rise" {
  expect radius_for([(300, 5000), (400, 9000), (500, each(8000, 9000))], 1) == 500
  expect radius_for([(300, 5000), (400, 9000), (500, 9001)], 1) == 300
}

test "rows may come in any order" {
  expect radius_for([(1000, 2000), (300, 9000), (600, 5000)], 3000) == 600
}

test "rows make a chart unless there are none, or a radius repeats" (rows: List<Row>) {
  radii = Set.of(rows.map(row => row.radius))
  expect (Chart.of(rows) is not none) == (0 < rows.size == radii.size)
}

test "a capacity that rises is found, and one that stays level isn't" {
  expect chart_of([(300, 900), (400, 900), (600, 500)]).rises() == []
  expect chart_of([(300, 900), (400, 500), (600, 501)]).rises() == [600]
}

test "a slip that makes its row rise takes no load farther than the true chart would" (
  drops: [u8; 6],
  gross: u8,
  extra: u8,
) {
  var rows: List<(Length, Weight)> = [(300, 255)]
  for i, drop in drops { rows.push((rows[i].0 + 100, rows[i].1 - drop % 40)) }

  true_reach = radius_for(rows, gross) else panic("the first row carries it")
  slipped = each(1..=6)
  rows[slipped].1 = rows[slipped - 1].1 + 1 + extra
  expect radius_for(rows, gross) is some(reach) and reach <= true_reach
}
