test "12 m is 60 mm at 1:200" {
  scale = Scale { ratio: 20_000, units: :metric }
  expect scale.inward(1200) == 60 * mm and scale.outward(1200) == 60 * mm
  expect scale.name() == "1:200" and scale.meaning() == "1 cm = 2 m"
}

test "40 ft is two inches at 1:240" {
  scale = Scale { ratio: 24_000, units: :us }
  expect scale.inward(40 * 300) == 2 * inch
  expect scale.meaning() == "1 in = 20 ft"
}

test "a length that doesn't divide is rounded to the safe side" {
  scale = Scale { ratio: 30_000, units: :metric }
  expect scale.inward(2000) == 66_666 and scale.outward(1000) == 33_334
}

test "an odd scale isn't passed off as a round one" {
  scale = Scale { ratio: 28_284, units: :metric }
  expect scale.name() == "1:282.84" and scale.meaning() == "1 cm ≈ 2.83 m"
}
