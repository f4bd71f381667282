import test_tabs { open_tab }

with test_tabs

test "Ctrl+Z and ⌘Z take back a step, in a box or out of one, and no other key does" {
  (key, scale) =
    each(("ctrl+z", "500"), ("meta+z", "500"), ("ctrl+shift+z", "250"), ("ctrl+alt+z", "250"))
  tab = open_tab("/")
  for name in ["1:500", "1:250"] { tab.click(name) }

  tab.press_in(each("Scale", "Spin it"), key)
  expect tab.value("Scale") == scale
}

test "Ctrl+Z takes back only one step, however long it's held" {
  tab = open_tab("/")
  for name in ["1:500", "1:250"] { tab.click(name) }

  for key in ["ctrl", "z"] { tab.key_down(key) }

  tab.key_repeat("z")
  expect tab.value("Scale") == "500"
}

test "Ctrl+Z does nothing while a question covers the Undo button" {
  tab = open_tab("/")
  tab.type("Scale", "333")
  tab.click("Sample")
  tab.press("ctrl+z")
  tab.click("Cancel")
  expect tab.value("Scale") == "333"
}

test "typing that follows Ctrl+Z in the same box is a step of its own" {
  tab = open_tab("/")
  for text in ["333", "444"] {
    tab.type("Scale", text)
    tab.press("ctrl+z")
    expect tab.value("Scale") == "200" and tab.is_disabled("Undo")
  }
}
