// In hundredths of an inch.
fn model_reading(text: Str) -> Int? {
  if text.strip_suffix(" ft") is some(feet) {
    return ((try feet.to_float()) * 1200.0).round().to_int()
  }

  (feet, rest) = text.cut_text("' ")
  inches = try (try (try rest).strip_suffix(`"`)).to_float()
  if inches >= 12.0 { return none }
  (try feet.to_int()) * 1200 + (try (inches * 100.0).round().to_int())
}

test "every length in feet is written exactly, and in decimals if two are enough" {
  set_time_limit(2m)
  for length in 1..=299_997 {
    text = Units.us.length_text(length)
    expect (model_reading(text), text.ends_with("ft")) == (some(length * 4), length * 4 % 12 == 0)
  }
}
