import test_tabs { BrowserTab, css, open_tab, wait }

with test_tabs

const stage = css(".stage")

// Where the middle of a part of the picture is, in the stage's own units.
fn place_of(tab: BrowserTab, selector: Str) -> (F64, F64) {
  (frame, part) = (tab.bounding_box(stage), tab.bounding_box(css(".stage {selector}")))
  (x, y) = (part.x + part.width / 2.0 - frame.x, part.y + part.height / 2.0 - frame.y)
  ((x * width / frame.width / 5.0).round() * 5.0, (y * width / frame.width / 5.0).round() * 5.0)
}

fn transform_of(tab: BrowserTab, selector: Str) -> Text {
  tab.attribute(css(".stage g:has(> {selector})"), "transform") else panic("it isn't placed")
}

fn drag(tab: BrowserTab, from: (F64, F64), to: (F64, F64)) {
  tab.point_at(stage, from.0, from.1)
  tab.pointer_down()
  tab.point_at(stage, to.0, to.1)
  tab.pointer_up()
}

// The pin starts at (360, 320), with the arm 16 degrees above the horizontal.
const on_arm = (552.25, 264.87)
const on_base = (295.0, 272.0)

test "dragging the arm swings it about the pin, until it's let go" {
  tab = open_tab("/")
  drag(tab, on_arm, (360.0, 120.0))
  tab.point_at(stage, 100.0, 100.0)
  expect tab.value("Arm") == "270"
  (x, y) = place_of(tab, ".counterweight")
  expect x == 360.0 and y > 320.0
}

test "dragging the base takes the arm along" {
  tab = open_tab("/")
  drag(tab, on_base, (395.0, 222.0))
  expect place_of(tab, ".base .pin") == (460.0, 270.0)
    and place_of(tab, ".arm .pin") == (460.0, 270.0)
  expect tab.value("Arm") == "344"
}

test "the base follows the pointer when the picture is zoomed in" {
  tab = open_tab("/")
  tab.click("Zoom in")
  wait(1s)
  drag(tab, on_base, (395.0, 222.0))
  expect place_of(tab, ".base .pin") == (460.0, 270.0)
}

test "the crane can be moved with only a keyboard" {
  tab = open_tab("/")
  tab.focus("Give it a spin")
  for _ in 0..4 {
    tab.press("tab")
    tab.press("end")
  }

  expect place_of(tab, ".base .pin") == (width, height)
}

test "the sliders reach every pose that dragging can" (x: u16, y: u16, arm: u16, base: u16) {
  set_time_limit(3m)
  tab = open_tab("/")
  (across, down) = (F64(x).floor_mod(width + 1.0), F64(y).floor_mod(height + 1.0))
  tab.type("Across", "{across}")
  tab.type("Down", "{down}")
  tab.type("Arm", "{arm % 360}")
  tab.type("Base", "{base % 360}")
  expect transform_of(tab, ".piece").starts_with("translate({across} {down}) ")
  expect transform_of(tab, ".arm") == "rotate({arm % 360})"
  expect transform_of(tab, ".base") == "rotate({base % 360})"
}

test "the base turns by itself" {
  tab = open_tab("/")
  tab.type("Base", "90")
  (x, y) = place_of(tab, ".base .tag")
  expect x == 360.0 and y < 320.0 and tab.value("Arm") == "344"
}

test "a touch that's interrupted lets go" {
  tab = open_tab("/")
  tab.finger_down(stage, on_arm.0, on_arm.1)
  tab.finger_move(stage, 560.0, 320.0)
  expect tab.count(css(".held")) == 1
  tab.cancel_touch()
  expect tab.count(css(".held")) == 0
}

test "a spin goes once around, even if it's asked for twice" {
  tab = open_tab("/")
  tab.set_frame_rate(10)
  tab.click("Give it a spin")
  wait(1s)
  expect tab.value("Arm") != "344"
  tab.click("Give it a spin")
  wait(3s)
  expect tab.value("Arm") == "344"
}

test "the slider stops a spin" {
  tab = open_tab("/")
  tab.click("Give it a spin")
  wait(200ms)
  tab.type("Arm", "45")
  wait(3s)
  expect tab.value("Arm") == "45"
}

test "the site and the circles of reach are at one scale" {
  tab = open_tab("/")
  (choice, reach_in_meters) = each(("1:100", 18.0), ("ft · lb", 18.288))
  tab.click(choice)
  meter = tab.bounding_box(css(".site .office")).width / 8.0
  circles = tab.bounding_boxes(css(".sweep"))
  expect circles.size == 3 and (circles[0].width / 2.0 / meter).is_near(reach_in_meters, 0.01)
}

test "the ground inside the first radius isn't tinted, and a load that's held there has a circle" {
  tab = open_tab("/")
  tab.click("Loads")
  tab.type("Load 4 weight", "20,000")
  for _ in 0..2 { tab.click("Remove load 2") }

  // The stair's ring runs from 15 mm to 40 mm.
  ring = ["r", "stroke-width", "fill"].filter_map(name => tab.attribute(css(".swept"), name))
  expect ring == ["27.5", "25", "none"]
  expect tab.count(css(".sweep[fill='none']")) == 2 and tab.count(css(".sweep[r='15']")) == 1
}
