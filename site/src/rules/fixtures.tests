// Small plans that the tests of several modules share.
import ./chart { Chart, Row }
import ./plan { Footprint, Load, Plan }
import ./scale { Ratio, Scale }
import ./units { Length, Weight }

pub fn chart_of(rows: [(Length, Weight)]) -> Chart {
  Chart.of(rows.map(((radius, capacity)) => Row { radius, capacity })) else panic("not a chart")
}

pub fn load_of(weight: Weight?, rigging: Weight?) -> Load {
  Load { name: "Crate", weight, rigging }
}

pub fn plan_with(loads: [Load], ratio: Ratio = 20_000) -> Plan {
  Plan {
    setup_name: "Test crane",
    scale: Scale { ratio, units: :metric },
    footprint: Footprint { spread: 600, front: 400, rear: 300, pad: 100, tail_swing: 380 },
    hook: 100,
    chart: chart_of([(300, 9000), (600, 5000), (1000, 2000)]),
    limit: 100,
    loads,
  }
}
