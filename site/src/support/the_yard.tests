// A yard whose lengths were copied in feet and inches.
import test_tabs { BrowserTab }
import ../form/draft { ChartLine, Draft, Field, LoadLine, Setup }
import ../rules/crane_figure { CraneFigure }
import ./driving { open_job }

const yard = Draft {
  ratio: "120",
  setups: [
    Setup {
      name: "Truck crane",
      spread: `23' 6"`,
      front: `15' 3"`,
      rear: `10' 9"`,
      pad: `30"`,
      tail_swing: `13' 9"`,
      hook: "600",
      chart: [
        ChartLine { radius: "10'", capacity: "60,000" },
        ChartLine { radius: `12' 6"`, capacity: "48,000" },
        ChartLine { radius: "20", capacity: "30,000" },
        ChartLine { radius: `30' 9"`, capacity: "16,000" },
        ChartLine { radius: `45'-3"`, capacity: "8,000" },
      ],
      own_figures: CraneFigure.all,
    },
  ],
  loads: [
    LoadLine { name: "Chiller", weight: "14,000", rigging: "400", needed: `30' 9"` },
    LoadLine { name: "Stair", weight: "28,000", rigging: "400", needed: "20 ft 6 in" },
    LoadLine { name: "Steel", weight: "5,000", rigging: "200", needed: `9' 9"` },
  ],
}

pub fn open_yard(changes: [(Field, Str)] = []) -> BrowserTab {
  var changed = yard
  for (field, text) in changes { changed.set(field, text) }

  open_job(changed, is_metric: false)
}
