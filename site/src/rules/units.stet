// Lengths and weights are whole numbers in the units of the operator's own chart. Nothing is ever
// converted, since a converted radius would be one that her chart doesn't list.

// In steps of a hundredth of a meter, or a three-hundredth of a foot. An inch and a hundredth of a
// foot are both whole steps, so neither is ever rounded. The longest is 999.99 ft.
pub type Length = Int where 1 <= it <= 299_997

const steps_in_inch = 25
const steps_in_foot = 12 * steps_in_inch

// What a Length is made from. Neither can be more than 999.99 meters or feet.
pub type Hundredths = Int where 1 <= it <= 99_999
pub type Inches = Int where 1 <= it < 12_000

// In kilograms or pounds.
pub type Weight = Int where 0 <= it <= 99_999_999

// How much of the chart's capacity a lift may use.
pub type Percent = Int where 1 <= it <= 100

// `micrometers` is the size of one step of a Length.
pub table Units | label: Str | length_unit: Str | weight_unit: Str | micrometers: Int {
  metric        | "m · kg"   | "m"              | "kg"             | 10_000
  us            | "ft · lb"  | "ft"             | "lb"             | 1016
}

table steps_in_hundredth(units: Units) -> Int {
  :metric => 1
  :us     => 3
}

// These three make every Length, so that no other file has to count its steps.
pub fn Units.from_hundredths(self, count: Hundredths) -> Length { count * steps_in_hundredth(self) }
pub fn Units.from_whole(self, count: Int) -> Length { @from_hundredths(count * 100) }
pub fn from_inches(count: Inches) -> Length { count * steps_in_inch }

// Writes a number of hundredths without trailing zeros, so 650 is "6.5".
pub fn hundredths_text(hundredths: Int) -> Text {
  (whole, part) = (hundredths / 100, hundredths % 100)
  if part == 0 { return "{whole}" }
  if part % 10 == 0 { "{whole}.{part / 10}" } else { "{whole}.{part.zero_pad(2)}" }
}

// A rounded radius would be one that her chart doesn't list. So a length that two decimals can't
// give exactly is written in feet and inches, which have their own marks and need no `unit`.
fn Units.written(self, length: Int, unit: Str) -> Text {
  hundredth = steps_in_hundredth(self)
  if length % hundredth == 0 { return "{hundredths_text(length / hundredth)}{unit}" }
  inches = hundredths_text(length % steps_in_foot * 100 / steps_in_inch)
  "{length / steps_in_foot}' {inches}\""
}

pub fn Units.length_text(self, length: Int) -> Text { @written(length, " {@length_unit}") }
pub fn Units.tick_text(self, length: Int) -> Text { @written(length, "") }
pub fn Units.weight_text(self, weight: Int) -> Text { "{weight.with_commas()} {@weight_unit}" }

expect Units.metric.length_text(1200) == "12 m"
expect Units.metric.length_text(650) == "6.5 m"
expect Units.us.length_text(1815) == "6.05 ft" and Units.us.tick_text(1815) == "6.05"
expect Units.us.length_text(4100) == `13' 8"` and Units.us.tick_text(4100) == `13' 8"`
expect Units.us.length_text(1) == `0' 0.04"`
expect Units.us.weight_text(12_500) == "12,500 lb"
