// Saving the job, when that goes wrong.
import test_tabs { BrowserTab, css, open_tab }
import ./support/driving { reaches }

with test_tabs

fn is_told(tab: BrowserTab) -> Bool { tab.has_text(css("body"), "Your saved job couldn't be read") }

test "a saved job that's cut off gets a notice on screen, and is left alone" {
  set_time_limit(2m)
  tab = open_tab("/")
  expect not is_told(tab)
  tab.type("Scale", "333")
  saved = tab.stored(:unsent, "jobs") else panic("nothing was saved")
  half = saved.first_bytes(saved.size / 2)
  tab.store(:unsent, "jobs", half, is_heard: false)
  for _ in 0..2 {
    tab.reload()
    expect tab.value("Scale") == "200" and is_told(tab)
    expect tab.stored(:unsent, "jobs") == half
  }

  tab.set_printing(true)
  expect not is_told(tab)
}

const good_job = `{"metric":{"ratio":"333"},"us":{"ratio":"444"}}`

// Earlier versions saved in `:local`, and what's there only counts until this one has saved.
test "however and wherever the job is damaged, she's told, and it's kept until she makes a change" {
  set_time_limit(3m)
  damaged = each("", `{"metric":{"ra`, `{"metric":{"ratio":333},"us":{}}`)
  (older, newer): (Str?, Str?) = each((none, damaged), (damaged, none), (good_job, damaged))
  tab = open_tab("/")
  tab.store(:local, "jobs", older)
  tab.store(:unsent, "jobs", newer)
  expect tab.value("Scale") == "200" and is_told(tab)
  tab.reload()
  expect tab.value("Scale") == "200" and is_told(tab)

  for name in ["m · kg", "1:200", "See the sheets", "A4", "Sample"] { tab.click(name) }

  expect is_told(tab)
  expect tab.stored(:local, "jobs") == older and tab.stored(:unsent, "jobs") == newer

  tab.click("1:500")
  expect not is_told(tab)
  tab.reload()
  expect tab.value("Scale") == "500" and not is_told(tab)
}

test "the form still works over a damaged job when nothing can be saved" {
  tab = open_tab("/")
  tab.store(each(:local, :unsent), "jobs", "?")
  tab.set_storage_full(true)
  tab.type("Scale", "333")
  tab.click("Crane")
  tab.type("Hook block", "450")
  expect tab.texts(css(".stage .arm .fact"))[0] == "Scale 1:333 · Hook 450 kg · Up to 100% of chart"
}

test "the marks follow the form even when nothing can be saved" {
  tab = open_tab("/")
  tab.set_storage_full(true)
  tab.click("Loads")
  tab.type("Load 3 weight", "9000")
  expect tab.value("Load 3 weight") == "9000" and reaches(tab)[2] == "6 m"
}
