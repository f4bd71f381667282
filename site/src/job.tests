import test_tabs { BrowserTab, css, open_tab }

with test_tabs

fn is_told(tab: BrowserTab) -> Bool { tab.has_text(css("body"), "Your saved job couldn't be read") }

test "a saved job that's cut off gets a notice on screen, and is left alone" {
  set_time_limit(2m)
  tab = open_tab("/")
  expect not is_told(tab)
  tab.type("Scale", "333")
  saved = tab.stored(:unsent, "jobs") else panic("nothing was saved")
  half = saved.first_bytes(saved.size / 2)
  tab.store(:unsent, "jobs", half, is_heard: false)
  for _ in 0..2 {
    tab.reload()
    expect tab.value("Scale") == "200" and is_told(tab)
    expect tab.stored(:unsent, "jobs") == half
  }

  tab.set_printing(true)
  expect not is_told(tab)
}
