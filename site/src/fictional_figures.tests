// Each of the sample's six figures is flagged until she has made it her own.
import test_tabs { BrowserTab, css, open_tab }
import ./support/driving { reaches }

with test_tabs

table Given  | box: Str            | on_paper: Str {
  spread     | "Outrigger spread"  | "outrigger spread"
  front      | "Pin to front pads" | "front distance"
  rear       | "Pin to rear pads"  | "rear distance"
  pad        | "Pad size"          | "pad size"
  tail_swing | "Tail swing radius" | "tail swing"
  hook       | "Hook block"        | "hook"
}

fn Given.button(self) -> Text { "{@box}: it's mine too" }

fn check_pieces(tab: BrowserTab, place: Str, left: [Given]) {
  names = if left.is_empty() { none } else { some(left.map(it => it.on_paper).join(", ")) }
  for piece in ["base", "arm"] {
    tag = tab.texts(css("{place} .{piece} .tag text")).join(" ")
    expect tag.starts_with("PLANNING AID ONLY")
    expect tag.cut_text(" The capacity goes up").0.cut_text("FICTIONAL: ").1 == names
  }
}

fn check_boxes(tab: BrowserTab, left: [Given]) {
  tab.click("Crane")
  expect Given.all.filter(it => tab.count(css(".made-up [aria-label='{it.box}']")) > 0) == left
  expect Given.all.filter(it => tab.count(css("[aria-label=\"{it.button()}\"]")) > 0) == left
}

// Just these figures have their boxes marked, and are named on both of the printed pieces.
fn check_flags(tab: BrowserTab, left: [Given]) {
  tab.set_printing(true)
  check_pieces(tab, ".printout", left)
  tab.set_printing(false)
  check_boxes(tab, left)
}

test "a crane that's typed over the sample is fictional until all six figures are hers" {
  set_time_limit(2m)
  tab = open_tab("/")
  tab.click("Chart")
  for i, capacity in [22_000, 17_000, 11_000, 6700, 5500, 4400, 3300, 2600, 2200, 1700] {
    tab.type("Capacity {i + 1}", capacity.with_commas())
  }

  expect not tab.has_text(css(".stage"), "FICTIONAL CHART") and tab.count(css(".fictional")) == 0
  expect reaches(tab)[0] == "8 m"
  check_flags(tab, Given.all)

  five = Given.all.filter(it => it != :hook)
  tab.type("Hook block", "450")
  expect reaches(tab)[0] == "6 m"
  check_flags(tab, five)

  tab.click(Given.pad.button())
  expect tab.value("Pad size") == "1.2"
  check_flags(tab, [:spread, :front, :rear, :tail_swing])
  tab.click("Undo")
  check_flags(tab, five)
  tab.reload()
  check_flags(tab, five)

  for given in five { tab.click(given.button()) }

  check_flags(tab, [])
  tab.set_printing(true)
  expect not tab.has_text(css("body"), "FICTIONAL")
}

test "the working says so while its sums have the sample's hook" {
  tab = open_tab("/")
  for name in ["See the sheets", "Crane"] { tab.click(name) }

  expect tab.texts(css(".preview .remark"))[2].contains("rigging + a FICTIONAL hook.")
  tab.click(Given.hook.button())
  expect tab.texts(css(".preview .remark"))[2].contains("rigging + hook.")
}

test "her own crane isn't flagged for matching the sample, unless an earlier version saved it" {
  set_time_limit(2m)
  tab = open_tab("/")
  for name in ["Start my own crane", "1:200", "Crane"] { tab.click(name) }

  tab.type("Setup name", "Unit 7")
  for i, text in ["7", "4", "3.5", each("1.2", "1,20"), "4.25", "250"] {
    tab.type(Given.all[i].box, text)
  }

  tab.click("Chart")
  for i, capacity in ["18,500", "19,200", "19,200", "17,000"] {
    tab.type("Radius {i + 1}", "{i + 6}")
    tab.type("Capacity {i + 1}", capacity)
    tab.press("enter")
  }

  check_flags(tab, [])
  expect not tab.has_text(css("body"), "FICTIONAL")

  saved = tab.stored(:unsent, "jobs") else panic("nothing was saved")
  tab.store(
    :unsent,
    "jobs",
    saved.replace(`,"own_figures":["spread","front","rear","pad","tail_swing","hook"]`, ""),
  )
  tab.reload()
  check_flags(tab, [:pad, :hook])
}

type Move =
  | type_other(Given)
  | type_same(Given)
  | confirm(Given)
  | rename
  | undo
  | reload
  | switch_units
  | fresh_sample

type Moves = List<Move> where it.size <= 6

test "whatever she does, just the figures that she hasn't made her own are flagged" (moves: Moves) {
  set_time_limit(5m)
  tab = open_tab("/")
  var left: List<Given> = Given.all, in_other_units = copy left, earlier = List<List<Given>>()
  for move in moves {
    tab.click("Crane")
    match move {
      :type_other(given) | :type_same(given) => {
        tab.type(given.box, if move is :type_same(_) { tab.value(given.box) } else { "5" })
        earlier.push(left)
        left.retain(it => it != given)
      }
      :confirm(given) => if left.has(given) {
        tab.click(given.button())
        earlier.push(left)
        left.retain(it => it != given)
      }
      :rename => {
        tab.type("Setup name", "7")
        earlier.push(left)
      }
      :undo => if earlier.pop() is some(before) {
        tab.click("Undo")
        left = before
      }
      :reload => {
        tab.reload()
        earlier.clear()
      }
      :switch_units => {
        tab.click("Drawing")
        tab.click(css("[aria-label=Units] [aria-pressed=false]"))
        left = replace(edit in_other_units, left)
        earlier.clear()
      }
      :fresh_sample => {
        tab.click("Sample")
        if tab.is_visible("Replace") { tab.click("Replace") }
        earlier.push(left)
        left = Given.all
      }
    }
  }

  check_pieces(tab, ".stage", left)
  check_boxes(tab, left)
}
