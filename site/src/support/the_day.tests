// A day with three setups and four loads, for the tests of several modules.
import ../form/draft { ChartLine, Draft, LoadLine, Setup }
import ../form/sample
import ../rules/crane_figure { CraneFigure }

pub const full = "Full outriggers"
pub const half = "Half outriggers"
pub const long = "Long boom"

fn setup(name: Str, spread: Str, hook: Str, rows: [(Int, Int)]) -> Setup {
  Setup {
    name,
    spread,
    front: "4.9",
    rear: "3.1",
    pad: "1.5",
    tail_swing: "4.1",
    hook,
    chart: rows.map(row => ChartLine { radius: "{row.0}", capacity: row.1.with_commas() }),
    own_figures: CraneFigure.all,
  }
}

pub const day = Draft {
  ratio: "200",
  limit: "80",
  setups: [
    setup(full, "7", "450", [
      (4, 30_000), (6, 22_000), (8, 16_000), (10, 12_000), (14, 8000), (18, 5500), (22, 4000),
    ]),
    setup(half, "5", "300", [
      (4, 24_000), (6, 15_000), (8, 10_000), (10, 7000), (14, 4200), (18, 2600),
    ]),
    setup(long, "7", "200", [
      (6, 14_000), (8, 14_500), (10, 11_000), (14, 7800), (18, 5600), (22, 4200), (28, 2800),
    ]),
  ],
  loads: [
    LoadLine { name: "Generator", weight: "8,800", rigging: "350", needed: "10" },
    LoadLine { name: "Chiller", weight: "3,900", rigging: "250", needed: "14.5" },
    LoadLine { name: "Stair", weight: "12,000", rigging: "300", needed: "5" },
    LoadLine { name: "Steel", weight: "1,500", rigging: "100", needed: "24" },
  ],
}

// Six setups with long names, two of them fictional, one with a mistake, and ten loads.
pub const crowded_day = Draft {
  ..day,
  setups: List.filled_by(6, index => {
    like = if index < 2 { sample.draft(:metric).setup() } else { day.setups[index % 3] }
    Setup {
      ..like,
      name: "Unit {index + 1}, 52 m boom with jib, 35 t counterweight, outriggers half out, at the north gate",
      hook: if index == 4 { "" } else { like.hook },
    }
  }),
  loads: List.filled_by(10, index => {
    LoadLine { ..day.loads[index % 4], name: "Precast stair flight, east core, {index + 101}" }
  }),
}

// Each setup's answers for the day, which were worked out by hand.
pub const day_answers: List<List<Text>> = [
  ["10 m, Makes it, 80%", "14 m, Short by 0.5 m, 84%", "8 m, Makes it, 58%", "22 m, Short by 2 m"],
  [
    "6 m, Short by 4 m, 135%",
    "10 m, Short by 4.5 m, 172%",
    "only at 4 m, Short by 1 m, 84%",
    "18 m, Short by 6 m",
  ],
  ["only at 6 m, Short by 4 m, 85%", "18 m, Makes it, 78%", "Too heavy", "28 m, Makes it, 65%"],
]
