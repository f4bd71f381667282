// One job that's open in two tabs at once.
import test_tabs { open_tab }
import ./support/driving { choose, chosen, fictional_warnings, open_job, reaches, titles }
import ./support/the_day { day, full, half, long }

with test_tabs

test "two tabs keep each other's changes" {
  (first, second) = (open_tab("/"), open_tab("/"))
  first.click("Crane")
  second.click("Crane")
  first.type("Pad size", "2")
  second.type("Hook block", "300")
  expect first.value("Hook block") == "300" and second.value("Pad size") == "2"
}

test "two tabs keep each other's setups" {
  (first, second) = (open_job(day), open_tab("/"))
  first.click("Add a setup")
  choose(second, 0)
  second.click("Remove this setup")
  expect titles(first) == [half, long, "Setup 3 (no name yet)"] and first.is_disabled("Undo")
}

test "a tab that missed a removal doesn't type into another setup" {
  tab = open_job(day)
  tab.click("Remove this setup")
  without_first = tab.stored(:unsent, "jobs")
  for name in ["Undo", "Crane"] { tab.click(name) }

  tab.store(:unsent, "jobs", without_first, is_heard: false)
  tab.type("Hook block", "451")
  expect titles(tab) == [full, half, long] and chosen(tab) == full
  choose(tab, 1)
  expect tab.value("Hook block") == "300"
}

test "a tab that missed a change of units doesn't put meters in the job in feet" {
  tab = open_tab("/")
  tab.click("ft · lb")
  in_feet = tab.stored(:unsent, "jobs")
  tab.click("m · kg")
  tab.store(:unsent, "jobs", in_feet, is_heard: false)
  tab.click("1:500")
  tab.click("ft · lb")
  expect tab.value("Scale") == "240"
}

test "the sample in meters isn't read as feet if another tab switches while she's asked" {
  tab = open_tab("/")
  tab.type("Scale", "333")
  tab.click("Sample")
  open_tab("/").click("ft · lb")
  tab.click("Replace")
  expect reaches(tab) == ["8 m", "12 m", "18 m", "No mark"]
  expect fictional_warnings(tab) == 3
}

test "whatever another tab does meanwhile, only the job that she was asked about is replaced" {
  set_time_limit(3m)
  (asked, other, sample_scale) = each(("m · kg", "ft · lb", "200"), ("ft · lb", "m · kg", "240"))
  (button, fresh_scale) = each(("Sample", sample_scale), ("Start my own crane", ""))
  tab = open_tab("/")
  for (units, scale) in [(other, "111"), (asked, "333")] {
    tab.click(units)
    tab.type("Scale", scale)
  }

  tab.click(button)
  second = open_tab("/")
  latest_scale = each("333", "444")
  second.type("Scale", latest_scale)
  second.click(each(asked, other))
  tab.click("Replace")

  expect tab.attribute(asked, "aria-pressed") == "true" and tab.value("Scale") == fresh_scale
  tab.click("Undo")
  expect tab.value("Scale") == latest_scale
  tab.click(other)
  expect tab.value("Scale") == "111"
}
