import test_tabs { BoundingBox, BrowserTab, css, open_tab }

with test_tabs

fn in_millimeters(pixels: F64) -> F64 { (pixels * 25.4 / 96.0).round_to(1) }

// The printed width and height of each match, in millimeters.
fn sizes(tab: BrowserTab, selector: Str) -> List<(F64, F64)> {
  boxes = tab.bounding_boxes(css(".printout {selector}"))
  boxes.map(box => (in_millimeters(box.width), in_millimeters(box.height)))
}

fn open_printout(choices: [Str]) -> BrowserTab {
  tab = open_tab("/")
  for choice in choices { tab.click(choice) }

  tab.set_printing(true)
  tab
}

test "the pieces and the rulers print at their true sizes, even from a phone" {
  tab = open_printout([])
  tab.resize(each(1280, 390), 800)
  expect sizes(tab, ".check-ruler") == [(5.0, 100.0), (100.0, 5.0)]
  expect sizes(tab, ".scale-bar") == [(100.0, 3.0)]
  expect tab.texts(css(".bar-name"))[0].starts_with("20 m at 1:200.")
  expect sizes(tab, ".pad") == List.filled(4, (6.0, 6.0))
  expect sizes(tab, ".tail-swing") == [(38.0, 38.0)]
  expect sizes(tab, ".mark") == [(180.0, 180.0), (120.0, 120.0), (80.0, 80.0)]
}

test "feet and pounds get Letter paper and a ruler in inches" {
  tab = open_printout(["ft · lb"])
  expect tab.texts(css(".heading text"))[2..]
    == ["Sheet 1 of 1 · Letter", "Scale 1:240 · 1 in = 20 ft"]
  expect sizes(tab, ".check-ruler") == [(5.0, 101.6), (101.6, 5.0)]
  expect tab.texts(css(".ruler-name"))[0].starts_with("Check ruler: exactly 4 inches.")
  expect sizes(tab, ".scale-bar") == [(63.5, 3.0)]
  expect tab.texts(css(".bar-name"))[0].starts_with("50 ft at 1:240.")
  expect tab.texts(css(".remark"))[1]
    == "On paper, it's 3.50 in from the pin to the end of the boom."
}

test "the form spells the scale out, and the scale bar is a round length at it" {
  (units, ratio, meaning, name, millimeters) = each(
    ("m · kg", "1250", "1 cm = 12.5 m", "100 m at 1:1250.", "80"),
    ("ft · lb", "1200", "1 in = 100 ft", "200 ft at 1:1200.", "50.8"),
    ("ft · lb", "100", "1 in ≈ 8.33 ft", "20 ft at 1:100.", "60.96"),
  )
  tab = open_tab("/")
  for button in [units, "See the sheets"] { tab.click(button) }

  tab.type("Scale", ratio)
  expect tab.texts(css(".meaning")) == [meaning]
  expect tab.texts(css(".preview .bar-name"))[0].starts_with(name)
  expect tab.attribute(css(".preview .scale-bar"), "width") == millimeters
}

test "the counterweight ends at the tail swing" {
  tab = open_printout([])
  pin = tab.bounding_box(css(".printout .arm .pin"))
  back = tab.bounding_box(css(".printout .counterweight")).x
  expect in_millimeters(pin.x + pin.width / 2.0 - back) == 19.0
}

test "across sheets, each part of the arm takes up just where the last one's flap began" {
  tab = open_printout(["1:50"])
  pins = tab.bounding_boxes(css(".printout .arm .pin"))
  edges = tab.bounding_boxes(css(".printout .part:has(.arm) .part-edge"))
  flaps = tab.bounding_boxes(css(".printout .part:has(.arm) .flap"))
  expect edges.size == 3 and flaps.size == 2
  for i, flap in flaps {
    expect in_millimeters(flap.x - pins[i].x) == in_millimeters(edges[i + 1].x - pins[i + 1].x)
  }

  expect tab.texts(css(".flap-name")) == ["Glue Base 2 here", "Glue Arm 2 here", "Glue Arm 3 here"]
  expect sizes(tab, ".mark-3") == List.filled(3, (720.0, 720.0))
  expect sizes(tab, ".check-ruler").size == 2 * tab.count(css(".printout .sheet"))
}

test "each piece names its setup, and says it's only a planning aid" {
  tab = open_tab("/")
  tab.click("Crane")
  tab.type("Setup name", "Unit 7, 30 m boom")
  tab.set_printing(true)
  piece = each("base", "arm")
  expect tab.texts(css(".printout .{piece} .tag text"))[..2]
    == ["PLANNING AID ONLY · not a lift plan", "Unit 7, 30 m boom"]
}

test "a form with a mistake prints no crane" {
  tab = open_tab("/")
  tab.click("Print 1 sheet")
  tab.type("Scale", "1:2OO")
  expect not tab.is_visible("Print 1 sheet")
  tab.set_printing(true)
  expect tab.texts(css("body")) == ["There's no crane to print until the form is complete."]
}

fn holds(outer: BoundingBox, inner: BoundingBox) -> Bool {
  outer.x <= inner.x
    and inner.x + inner.width <= outer.x + outer.width
    and outer.y <= inner.y
    and inner.y + inner.height <= outer.y + outer.height
}

test "a long name stays inside both pieces, however small the crane" {
  tab = open_tab("/")
  tab.type("Scale", each("200", "1250"))
  tab.click("Crane")
  tab.type("Setup name", "")
  tab.paste("Setup name", "W".repeat(40) + " ÅÄÖ Mmmm".repeat(5))
  tab.set_printing(true)
  for piece in ["base", "arm"] {
    outline = tab.bounding_box(css(".printout .{piece} .cutting-line"))
    expect tab.bounding_boxes(css(".printout .{piece} text")).all(words => holds(outline, words))
  }
}

test "a setup's name with no spaces is broken into lines, and not squeezed onto one" {
  tab = open_tab("/")
  tab.click("Crane")
  tab.type("Setup name", "")
  tab.paste("Setup name", "UNIT7_T52m_CW35t_OUTRIGGERS-FULL-7.0x7.4_360deg_JOB-2027-014_NORTH-GATE")
  tab.set_printing(true)
  expect tab.count(css(".printout .setup")) > 4
  expect tab.count(css(".printout .setup[textLength]")) == 0
}

test "emoji in a load's name don't cover its weight" {
  tab = open_tab("/")
  tab.click("Loads")
  tab.type("Load 1 name", "🐳".repeat(13))
  tab.set_printing(true)
  words = tab.bounding_boxes(css(".printout .key-line:first-child > text"))
  expect not words[0].overlaps(words[1])
}

test "a name in any kind of letter stays in its column of the key" {
  set_time_limit(3m)
  letter = each("W", "O", "@", "Æ", "Щ", "—", "⚓", "🏗️")
  tab = open_tab("/")
  tab.click("Loads")
  for i, count in [10, 12, 13, 36] {
    tab.type("Load {i + 1} name", "")
    tab.paste("Load {i + 1} name", letter.repeat(count))
  }

  tab.set_printing(true)
  expect sizes(tab, ".key-line > text:first-child").all(((width, _)) => width <= 35.0)
}

test "the parts of a very large piece take in all of its outline" {
  tab = open_tab("/")
  tab.type("Scale", "15")
  tab.set_printing(true)
  for piece in ["base", "arm"] {
    outlines = tab.bounding_boxes(css(".printout .{piece} .cutting-line"))
    edges = tab.bounding_boxes(css(".printout .part:has(.{piece}) .part-edge"))
    (outline, edge) = (outlines[outlines.size - 1], edges[edges.size - 1])
    expect edges[0].x < outlines[0].x and edges[0].y < outlines[0].y
    expect outline.x + outline.width < edge.x + edge.width
    expect outline.y + outline.height < edge.y + edge.height
  }
}

// Where the middle of each match is on a piece, in millimeters from its pin.
fn places(tab: BrowserTab, piece: Str, selector: Str) -> List<(F64, F64)> {
  pin = tab.bounding_box(css(".printout .{piece} .pin"))
  tab.bounding_boxes(css(".printout .{piece} {selector}")).map(box => {
    x = box.x - pin.x + (box.width - pin.width) / 2.0
    y = box.y - pin.y + (box.height - pin.height) / 2.0
    (in_millimeters(x), in_millimeters(y))
  })
}

test "the pads, the marks and the ticks are placed from the pin" {
  tab = open_printout([])
  expect places(tab, "base", ".pad") == [(-22.0, -16.0), (-22.0, 16.0), (15.0, -16.0), (15.0, 16.0)]
  expect places(tab, "base", ".tail-swing") == [(0.0, 0.0)]
  expect places(tab, "arm", ".mark") == List.filled(3, (0.0, 0.0))

  // Each label is under the tip of its tick, which is 7.3 mm from the middle of the boom.
  radii = places(tab, "arm", ".tick").map(((x, _)) => x.hypot(7.3).round())
  expect radii == [15.0, 20.0, 30.0, 40.0, 50.0, 60.0, 70.0, 80.0, 90.0, 100.0]
}

test "a big crane's shortest radius isn't cut off with the scraps" {
  tab = open_tab("/")
  tab.click("Crane")
  tab.type("Tail swing radius", "6")
  tab.click("Chart")
  tab.type("Radius 1", "2.5")
  tab.set_printing(true)
  label = tab.bounding_box(css(".printout .tick", text: "2.5"))
  shapes = tab.bounding_boxes(css(".printout .arm .cutting-line path"))
  expect shapes.any(shape => holds(shape, label))
}

test "close to the pin, two radii aren't printed in one place" {
  tab = open_tab("/")
  tab.type("Scale", "1250")
  tab.click("Chart")
  for row in 1..=10 { tab.type("Radius {row}", "{F64(row) / 2.0}") }

  tab.set_printing(true)
  expect tab.count(css(".printout .tick[x='0']")) <= 1
}

test "a base in four parts says where each goes, and its rows meet" {
  tab = open_tab("/")
  tab.type("Scale", "40")
  tab.set_printing(true)
  expect tab.texts(css(".part:has(.base) .flap-name"))
    == [2, 3, 4, 4].map(part => "Glue Base {part} here")
  pins = tab.bounding_boxes(css(".printout .base .pin"))
  first_row_flap = tab.bounding_boxes(css(".part:has(.base) .flap"))[1]
  second_row = tab.bounding_boxes(css(".part:has(.base) .part-edge"))[2]
  expect in_millimeters(first_row_flap.y - pins[0].y) == in_millimeters(second_row.y - pins[2].y)
}

// At 1:52 the base's second row is only a sliver, and at 1:100 the arm is little higher than its
// tag.
test "every flap names its setup in full, unsqueezed, however low its part is" {
  set_time_limit(3m)
  name = each(
    "Unit 7, 52 m boom with jib, 35 t counterweight, outriggers half out, at the north gate",
    "W".repeat(90),
  )
  tab = open_tab("/")
  tab.type("Scale", each("52", "100"))
  tab.click("Crane")
  tab.type("Pin to front pads", "7")
  tab.type("Setup name", "")
  tab.paste("Setup name", name)
  tab.set_printing(true)
  flaps = tab.bounding_boxes(css(".printout .flap"))
  expect flaps.size > 0
  expect tab.texts(css(".printout .flap-setup")).join("").replace(" ", "")
    == name.replace(" ", "").repeat(flaps.size)
  expect tab.count(css(".printout .flap-setup[textLength]")) == 0
  expect tab.bounding_boxes(css(".printout .flap-setup"))
    .all(words => flaps.any(flap => holds(flap, words)))
}
