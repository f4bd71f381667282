// What the form says at a box that's missing or wrong.
import ../rules/scale { Scale }
import ../rules/units { Units }
import ./draft { Field }
import ./limits { max_setup_letters }

pub const for_scale =
  "Enter a number from 10 to 1250, such as 200. Past 1:1250, use a more detailed drawing."

pub const for_missing_name = "Name the setup. It's printed on both pieces."
pub const for_long_name = "Keep it to {max_setup_letters} letters."
pub const for_taken_name = "Another setup has this name. Give each its own."
pub const for_limit = "Enter a whole percentage from 1 to 100."
pub const for_empty_chart = "Copy at least one row from the crane's chart."
pub const for_repeated_radius = "This radius is already listed. Keep one row for each."

pub fn for_weight(field: Field, typed: Str, units: Units) -> Text {
  if typed.is_blank() and field is :rigging(_) { return "Enter its weight, or 0 if there's none." }
  "Enter a whole number of {units.weight_unit}, such as 1,250."
}

pub fn for_length(typed: Str, units: Units) -> Text {
  if typed.is_blank() { for_missing_length(units) } else { for_wrong_length(units) }
}

table for_missing_length(units: Units) -> Str {
  :metric => "Enter this in m."
  :us     => `Enter this in ft, or in feet and inches, such as 13' 9".`
}

table for_wrong_length(units: Units) -> Str {
  :metric => "Enter 0.01 to 999 m, with at most two decimals."
  :us     => `Enter 0.01 to 999 ft, with at most two decimals, or whole feet and 0 to 11 whole inches, such as 13' 9".`
}

pub fn for_too_big(scale: Scale) -> Text {
  "That's too big to print at {scale.name()}. Check it, and the scale."
}
