// Reads numbers as people copy them from a chart. A comma can mark thousands or decimals, and a
// wrong guess is off a thousandfold. So weights are whole and lengths have at most two decimals,
// which leaves only one way to read anything that's accepted.
import unicode
import ../rules/units { Hundredths, Inches, Length, Units, Weight, from_inches }

// More digits than any field allows, and few enough that nothing here overflows.
const max_digits = 12

fn digits(text: Str) -> Int? {
  if text.size > max_digits { none } else { Int(try text.parse_digits(10)) }
}

// Reads "12500", "12,500" or "12 500".
pub fn whole(text: Str) -> Int? {
  // So a blank line of the chart, which a plan leaves out, can't get it flagged.
  claim if text.is_blank() { result is none }

  if text.is_blank() { return none }
  spelled = text.trim().replace(" ", ",")
  groups = spelled.split(',').list()
  if groups.size > 1 {
    if not (1 <= groups[0].size <= 3) or groups[0].starts_with("0") { return none }
    if groups[1..].any(group => group.size != 3) { return none }
  }

  digits(groups.join(""))
}

pub fn weight(text: Str) -> Weight? { Weight.of(try whole(text)) }

// Reads "6.5" or "6,5" as 650. A half-typed "6." is 600, so the crane stays up while she types.
pub fn hundredths(text: Str) -> Int? {
  spelled = text.trim().replace(",", ".")
  (before, after) = spelled.cut('.')
  decimals = after else ""
  if decimals.size > 2 or (before.is_empty() and decimals.is_empty()) { return none }
  digits("{before}{decimals}{"0".repeat(2 - decimals.size)}")
}

// Leaves ' as the only mark for feet, and " for inches. A phone curls quotes as they're typed.
fn with_straight_marks(text: Str) -> Text {
  var spelled = text.lower_ascii()
  for mark in ["ft", "‘", "’", "′"] { spelled = spelled.replace(mark, "'") }
  for mark in ["in", "“", "”", "\u{2033}"] { spelled = spelled.replace(mark, `"`) }

  spelled
}

pub fn has_mark(text: Str) -> Bool {
  with_straight_marks(text).bytes.any(byte => byte is '\'' | '"')
}

// Reads 13' 9", 13'-9, 13.75' or 165".
fn feet_and_inches(text: Str) -> Length? {
  spelled = with_straight_marks(text)
  (before, after) = unicode.trim(spelled).cut('\'')
  if after is none {
    return from_inches(try Inches.of(try digits(unicode.trim(try before.strip_suffix(`"`)))))
  }

  (feet, rest) = (unicode.trim(before), unicode.trim(try after))
  if rest.is_empty() {
    return Units.us.from_hundredths(try Hundredths.of(try hundredths(feet)))
  }

  undashed = rest.strip_prefix("-") else rest
  inches = try digits(unicode.trim(undashed.strip_suffix(`"`) else undashed))
  if inches < 12 { from_inches(try Inches.of((try digits(feet)) * 12 + inches)) } else { none }
}

// Reads a box for a length, which is from 0.01 to 999.99 meters or feet.
pub fn length(text: Str, units: Units) -> Length? {
  spec true_hundredth = if units == :metric { 10_000 } else { 3048 }  // In micrometers.

  // A bare number is that many meters or feet, and is refused only if it's outside the limits.
  claim if hundredths(text) is some(bare) {
    match result {
      some(found) => found * units.micrometers == bare * true_hundredth
      none => not (1 <= bare <= 99_999)
    }
  }

  // A job in meters takes nothing else, and no way of writing a length gets past the limits.
  claim if units == :metric and hundredths(text) is none { result is none }
  claim if result is some(found) {
    true_hundredth <= found * units.micrometers <= 99_999 * true_hundredth
  }

  match hundredths(text) {
    some(bare) => units.from_hundredths(try Hundredths.of(bare))
    none if units == :us => feet_and_inches(text)
    none => none
  }
}
