// Jobs that earlier versions of the page saved.
import test_tabs { css, open_blank_tab, open_tab }

with test_tabs

test "the jobs that an earlier version saved are kept" {
  tab = open_blank_tab()
  tab.store(:local, "jobs", `{"is_metric":false,"metric":{"ratio":"333"},"us":{"ratio":"444"}}`)
  tab.visit("/")
  expect tab.value("Scale") == "444"
  tab.type("Scale", "555")
  tab.reload()
  expect tab.value("Scale") == "555"
  tab.click("m · kg")
  expect tab.value("Scale") == "333"
}

test "a job that was saved at 1:2500 opens with a problem at the scale, and all its figures" {
  draft = """
    \{"ratio":"2500","setup":"Unit 7","spread":"7","front":"4","rear":"3.5","pad":"1",
    "tail_swing":"4.25","hook":"300","limit":"90","chart":[\{"radius":"5","capacity":"9000"\},
    \{"radius":"8","capacity":"5000"\}],"loads":[\{"name":"Beam","weight":"3600","rigging":"100"\}]\}
    """
  tab = open_tab("/")
  tab.store(:unsent, "jobs", `{"us":{},"metric":` + draft + "\}")
  tab.reload()
  expect tab.value("Scale") == "2500" and tab.texts(css(".waiting button")) == ["Scale"]
  expect tab.has_text(css("#ratio-advice"), "use a more detailed drawing")

  tab.click("1:500")
  expect tab.texts(css(".reach, .sum")) == ["8 m", "3,600 + 100 + 300 = 4,000 kg"]
  expect tab.texts(css(".stage .base .setup, .stage .fact"))[..4] == [
    "Unit 7",
    "Outriggers 7 m wide, 7.5 m long",
    "Tail swing 4.25 m · Scale 1:500",
    "Scale 1:500 · Hook 300 kg · Up to 90% of chart",
  ]
}

const one_setup = """
  \{"ratio":"250","setup":"Unit 7","spread":"7","front":"4.4","rear":"3.5","pad":"1.2",
  "tail_swing":"4.25","hook":"300","limit":"90","own_figures":["pad"],
  "chart":[\{"radius":"5","capacity":"9000"\},\{"radius":"8","capacity":"7,777"\}],
  "loads":[\{"name":"Beam","weight":"3600","rigging":"100"\}]\}
  """

test "a job from before there were setups opens with its marks and flags, and is saved whole" {
  tab = open_tab("/")
  tab.store(each(:local, :unsent), "jobs", `{"us":{},"metric":` + one_setup + "\}")
  for _ in 0..2 {
    tab.reload()
    expect tab.texts(css(".reach, .sum")) == ["8 m", "3,600 + 100 + 300 = 4,000 kg"]
    expect tab.texts(css(".stage .base .tag text"))[1..] == [
      "Unit 7",
      "Outriggers 7 m wide, 7.9 m long",
      "Tail swing 4.25 m · Scale 1:250",
      "FICTIONAL CHART · no real crane",
      "FICTIONAL: front distance",
    ]
    expect tab.texts(css(".stage .arm .fact"))[0].ends_with("Up to 90% of chart")
    expect tab.texts(css(".setups .setup-choice")) == ["Unit 7"]
    tab.click("Loads")
    expect tab.value("Load 1 needed radius") == ""
    tab.type("Load 1 name", "Girder")
  }
}
