import test_tabs { css, open_tab }
import ../rules/fixtures { plan_with }
import ../rules/scale { Ratio }

test "the pads are where the outriggers put them" {
  // At 1:200 a meter is 5 mm. The 1 m pads are 6 m apart, 4 m ahead of the pin and 3 m behind it.
  pads = Base(plan_with([])).pads()
  expect pads.map(pad => (pad.x, pad.y))
    == [(-22.5, -17.5), (-22.5, 12.5), (12.5, -17.5), (12.5, 12.5)]
  expect pads.all(pad => pad.width == 5.0 and pad.height == 5.0)
}

test "at any scale that a plan can have, the tail swing's line can't hide a 1 m pad" (
  ratio: Ratio,
) {
  expect Base(plan_with([], ratio: ratio)).pad > tail_swing_line
}

test "the base shows the tail swing, and its tag gives the figures" with test_tabs {
  tab = open_tab("/")
  tab.click("Crane")
  tab.type("Tail swing radius", "4.5")
  expect tab.attribute(css(".stage .tail-swing"), "r") == "22.5"
  expect tab.texts(css(".stage .base .fact"))
    == ["Outriggers 6.4 m wide, 7.4 m long", "Tail swing 4.5 m · Scale 1:200"]
}
