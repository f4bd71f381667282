import test_tabs { css, open_tab }

with test_tabs

test "a scale can be picked or typed, and is spelled out" {
  tab = open_tab("/")
  tab.click("Drawing")
  tab.click("1:500")
  expect tab.value("Scale") == "500" and tab.texts(css(".meaning")) == ["1 cm = 5 m"]
  tab.type("Scale", "125")
  expect tab.texts(css(".meaning")) == ["1 cm = 1.25 m"]
  tab.click("ft · lb")
  tab.click("1/8 in = 1 ft")
  expect tab.value("Scale") == "96" and tab.texts(css(".meaning")) == ["1 in = 8 ft"]
  tab.click("1 in = 30 ft")
  expect tab.value("Scale") == "360"
}

test "a scale past 1:1250 is refused, with advice to use a more detailed drawing" {
  (usable, too_small) = each(("1200", "5000"), ("1250", "1250.01"))
  tab = open_tab("/")
  tab.type("Scale", usable)
  expect tab.count(css(".base, .arm")) == 4 and tab.count(css(".advice")) == 0
  tab.type("Scale", too_small)
  expect tab.count(css(".base, .arm")) == 0 and tab.attribute("Scale", "aria-invalid") == "true"
  expect tab.has_text(css("#ratio-advice"), "use a more detailed drawing")
}

test "a figure in meters is never read as feet" {
  tab = open_tab("/")
  tab.click("Crane")
  tab.type("Outrigger spread", "7.25")
  for (units, spread) in [("ft · lb", "22"), ("m · kg", "7.25")] {
    tab.click("Drawing")
    tab.click(units)
    tab.click("Crane")
    expect tab.value("Outrigger spread") == spread
  }
}

test "a mistake is explained, and is still there to mend after a reload" {
  tab = open_tab("/")
  tab.click("Crane")
  tab.type("Hook block", "0.25")
  tab.reload()
  tab.click("Crane")
  expect tab.value("Hook block") == "0.25"
  expect tab.texts(css(".advice")) == ["Enter a whole number of kg, such as 1,250."]
  tab.type("Hook block", "250")
  expect tab.count(css(".advice")) == 0
}

test "a mistake in a needed radius is shown at its box, and isn't what the crane waits for" {
  tab = open_tab("/")
  tab.click("Loads")
  tab.type("Load 2 needed radius", "x")
  expect tab.texts(css("#needed-1-advice")) == ["Enter 0.01 to 999 m, with at most two decimals."]
  expect tab.count(css(".stage .arm")) == 1
  tab.click("Drawing")
  tab.type("Scale", "")
  expect tab.texts(css(".waiting button")) == ["Scale"]
}

test "chart rows are added and removed" {
  tab = open_tab("/")
  tab.click("Chart")
  tab.click("Remove row 2")
  expect (tab.value("Radius 2"), tab.value("Capacity 2")) == ("6", "11,111")
  tab.click("Remove row 9")
  tab.click("Add a radius")
  expect tab.is_focused("Radius 9") and tab.value("Capacity 9") == ""
}

test "loads are added and removed, up to ten" {
  tab = open_tab("/")
  tab.click("Loads")
  tab.click("Remove load 1")
  expect (tab.value("Load 1 name"), tab.value("Load 1 rigging")) == ("Rooftop chiller", "220")
  for _ in 0..7 { tab.click("Add a load") }

  expect tab.is_focused("Load 10 name") and tab.is_disabled("Add a load")
}

test "just the boxes for lengths in feet mention inches, and leave the number pad" {
  (units, for_length) = each(("m · kg", "decimal"), ("ft · lb", "text"))
  tab = open_tab("/")
  tab.click(units)
  expect tab.attribute("Scale", "inputmode") == "decimal"
  steps: List<(Str, List<Str>, List<Str>)> = [
    (
      "Crane",
      [
        "Outrigger spread", "Pad size", "Pin to front pads", "Pin to rear pads",
        "Tail swing radius",
      ],
      ["Hook block"],
    ),
    ("Chart", ["Radius 1", "Radius 8"], ["Capacity 1", "Plan up to"]),
    ("Loads", ["Load 2 needed radius"], ["Load 2 weight", "Load 2 rigging"]),
  ]
  for (step, lengths, others) in steps {
    tab.click(step)
    expect tab.has_text(css(".job-form .tip"), "feet and inches") == (units == "ft · lb")
    for box in lengths { expect tab.attribute(box, "inputmode") == for_length }
    for box in others { expect tab.attribute(box, "inputmode") == "decimal" }
  }

  expect tab.attribute("Load 2 name", "inputmode") == "text"
}

test "the advice for a length has an example in feet and inches, but not in meters" {
  tab = open_tab("/")
  tab.click("Crane")
  tab.type("Outrigger spread", "21'")
  tab.type("Pad size", "")
  expect tab.texts(css(".advice"))
    == ["Enter 0.01 to 999 m, with at most two decimals.", "Enter this in m."]
  for name in ["Drawing", "ft · lb", "Crane"] { tab.click(name) }

  tab.type("Outrigger spread", "21 3")
  tab.type("Pad size", "")
  expect tab.texts(css(".advice")).map(advice => advice.ends_with(`such as 13' 9".`))
    == [true, true]
}

test "a box that has its own mark isn't followed by ft, and keeps the focus" {
  tab = open_tab("/")
  for name in ["ft · lb", "Crane"] { tab.click(name) }

  for (text, unit) in [(`30"`, ""), ("30", "ft"), ("2 FT 6", ""), ("", "ft")] {
    tab.type("Pad size", text)
    expect tab.texts(css("#pad + span")).join("") == unit and tab.is_focused("Pad size")
  }
}
