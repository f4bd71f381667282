// Lengths and weights are whole numbers in the units of the operator's own chart. Nothing is ever
// converted, since a converted radius would be one that her chart doesn't list.

// In hundredths of a meter or of a foot.
pub type Length = Int where 1 <= it <= 99_999

// In kilograms or pounds.
pub type Weight = Int where 0 <= it <= 99_999_999

// How much of the chart's capacity a lift may use.
pub type Percent = Int where 1 <= it <= 100

// `micrometers` is the size of one step of a Length.
pub table Units | label: Str | length_unit: Str | weight_unit: Str | micrometers: Int {
  metric        | "m · kg"   | "m"              | "kg"             | 10_000
  us            | "ft · lb"  | "ft"             | "lb"             | 3048
}

// Writes a number of hundredths without trailing zeros, so 650 is "6.5".
pub fn hundredths_text(hundredths: Int) -> Text {
  (whole, part) = (hundredths / 100, hundredths % 100)
  if part == 0 { return "{whole}" }
  if part % 10 == 0 { "{whole}.{part / 10}" } else { "{whole}.{part.zero_pad(2)}" }
}

pub fn Units.length_text(self, length: Int) -> Text { "{hundredths_text(length)} {@length_unit}" }
pub fn Units.weight_text(self, weight: Int) -> Text { "{weight.with_commas()} {@weight_unit}" }

expect Units.metric.length_text(1200) == "12 m"
expect Units.metric.length_text(650) == "6.5 m"
expect Units.us.length_text(605) == "6.05 ft"
expect Units.us.weight_text(12_500) == "12,500 lb"
