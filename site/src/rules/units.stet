// Lengths and weights are whole numbers in the units of the operator's own chart. Nothing is ever
// converted, since a converted radius would be one that her chart doesn't list.

// In hundredths of a meter or of a foot.
pub type Length = Int where 1 <= it <= 99_999

// In kilograms or pounds.
pub type Weight = Int where 0 <= it <= 99_999_999

// How much of the chart's capacity a lift may use.
pub type Percent = Int where 1 <= it <= 100
