// Undo, by its button and by its key. test/undo_key.mjs and test/undo_sessions.mjs use real keys.
import test_tabs { css, open_tab }
import ./support/driving { choose, chosen, open_job, reaches, titles }
import ./support/the_day { day, full, half, long }

with test_tabs

test "Undo takes back a removal, and a run of typing as a whole" {
  tab = open_tab("/")
  tab.click("Loads")
  tab.type("Load 2 weight", "9000")
  tab.click("Remove load 1")
  tab.click("Undo")
  expect reaches(tab) == ["8 m", "6 m", "18 m", "No mark"]
  tab.click("Undo")
  expect tab.value("Load 2 weight") == "3,100" and tab.is_disabled("Undo")
}

test "Undo brings back a typed scale after a stray click on a common one" {
  tab = open_tab("/")
  tab.type("Scale", "282.84")
  tab.click("1:500")
  tab.click("Undo")
  expect tab.value("Scale") == "282.84"
}

test "each visit to a box, and each click on a scale, is one step for Undo" {
  set_time_limit(3m)
  (step, box) = each(
    ("Drawing", "Scale"),
    ("Crane", "Setup name"),
    ("Chart", "Capacity 10"),
    ("Loads", "Load 1 rigging"),
  )
  tab = open_tab("/")
  tab.click(step)
  first = tab.value(box)
  for text in ["500", "250"] {
    tab.click(step)
    if box == "Scale" and each(false, true) { tab.click("1:{text}") } else { tab.type(box, text) }
  }

  tab.click("Undo")
  expect tab.value(box) == "500"
  tab.click("Undo")
  expect tab.value(box) == first and tab.is_disabled("Undo")
}

test "Undo doesn't carry meters into feet, or erase another tab's work" {
  tab = open_tab("/")
  tab.type("Scale", "333")
  tab.click("ft · lb")
  expect tab.is_disabled("Undo")
  tab.type("Scale", "444")
  open_tab("/").type("Scale", "555")
  expect tab.is_disabled("Undo")
}

test "Undo brings a removed setup back whole, in its place, and chosen" {
  tab = open_job(day)
  choose(tab, 1)
  before = tab.stored(:unsent, "jobs")
  tab.click("Remove this setup")
  expect titles(tab) == [full, long] and chosen(tab) == long
  choose(tab, 0)
  tab.click("Undo")
  expect titles(tab) == [full, half, long] and chosen(tab) == half
  expect tab.stored(:unsent, "jobs") == before
}

test "Undo shows the setup that it changed, and stays put for what they share" {
  tab = open_job(day)
  tab.click("1:500")
  tab.click("Crane")
  tab.type("Hook block", "451")
  choose(tab, 1)
  tab.type("Hook block", "301")
  choose(tab, 2)
  for (name, hook) in [(half, "300"), (full, "450")] {
    tab.click("Undo")
    expect chosen(tab) == name and tab.value("Hook block") == hook
  }

  choose(tab, 2)
  for name in ["Undo", "Drawing"] { tab.click(name) }

  expect chosen(tab) == long and tab.value("Scale") == "200" and tab.is_disabled("Undo")
}

test "Ctrl+Z and ⌘Z take back a step, in a box or out of one, and no other key does" {
  (key, scale) =
    each(("ctrl+z", "500"), ("meta+z", "500"), ("ctrl+shift+z", "250"), ("ctrl+alt+z", "250"))
  tab = open_tab("/")
  for name in ["1:500", "1:250"] { tab.click(name) }

  tab.press_in(each("Scale", "Spin it"), key)
  expect tab.value("Scale") == scale
}

test "Ctrl+Z takes back only one step, however long it's held" {
  tab = open_tab("/")
  for name in ["1:500", "1:250"] { tab.click(name) }

  for key in ["ctrl", "z"] { tab.key_down(key) }

  tab.key_repeat("z")
  expect tab.value("Scale") == "500"
}

test "Ctrl+Z does nothing while a question covers the Undo button" {
  tab = open_tab("/")
  tab.type("Scale", "333")
  tab.click("Sample")
  tab.press("ctrl+z")
  tab.click("Cancel")
  expect tab.value("Scale") == "333"
}

test "typing that follows Ctrl+Z in the same box is a step of its own" {
  tab = open_tab("/")
  for text in ["333", "444"] {
    tab.type("Scale", text)
    tab.press("ctrl+z")
    expect tab.value("Scale") == "200" and tab.is_disabled("Undo")
  }
}

type Move = choose(u8) | add | remove | type_hook | type_scale | undo | reload
type Moves = List<Move> where it.size <= 8

// Each step for Undo keeps the hooks from before it, and the setup to show then, if any.
test "whatever she does, each setup keeps its own hook, and Undo goes back a step" (moves: Moves) {
  set_time_limit(5m)
  tab = open_job(day)
  var hooks: List<Text> = ["450", "300", "200"], at = 0, steps = List<(List<Text>, Int?)>()
  for number, move in moves {
    match move {
      :choose(index) => {
        at = Int(index) % hooks.size
        choose(tab, at)
      }
      :add => if hooks.size < 6 {
        tab.click("Add a setup")
        steps.push((hooks, at))
        hooks.push(hooks[at])
        at = hooks.size - 1
      }
      :remove => if hooks.size > 1 {
        tab.click("Remove this setup")
        steps.push((hooks, at))
        _ = hooks.remove(at)
        at = min(at, hooks.size - 1)
      }
      :type_hook => {
        tab.click("Crane")
        tab.type("Hook block", "{number}")
        steps.push((hooks, at))
        hooks[at] = "{number}"
      }
      :type_scale => {
        for name in ["Drawing", "1:500"] { tab.click(name) }

        steps.push((hooks, none))
      }
      :undo => if steps.pop() is some((before, changed)) {
        tab.click("Undo")
        (hooks, at) = (before, changed else at)
      }
      :reload => {
        tab.reload()
        steps.clear()
      }
    }
  }

  expect titles(tab).size == hooks.size and tab.is_disabled("Undo") == steps.is_empty()
  expect tab.attribute(css(".setups .setup-choice:nth-child({at + 1})"), "aria-pressed") == "true"
  tab.click("Crane")
  for index, hook in hooks {
    choose(tab, index)
    expect tab.value("Hook block") == hook
  }
}
