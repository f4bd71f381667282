// The setup's name on a glue flap, since loose parts of different arms look alike.
import ../art/lettering

pub const size = 2.2
pub const line_height = 2.5
pub const margin = 1.0

// Any two lines in a row hold more than one line's room, so half of the name's width gives at most
// three lines. That's as many as a flap is deep enough for.
fn least_room(name: Str) -> F64 { lettering.width(name, size) / 2.0 }

pub fn least_length(name: Str) -> Int { (least_room(name) + 2.0 * margin).ceil().to_int_clamped() }

// On a flap that's shorter than that, the lines are too wide, and have to be squeezed.
pub fn lines(name: Str, length: F64) -> List<Text> {
  lettering.wrap(name, size, max(length - 2.0 * margin, least_room(name)))
}

test "a name is whole, in at most three lines, on any flap" (word_sizes: List<u8>, length: u8) {
  name = word_sizes.map(count => "iW🐳m".repeat(Int(count) % 9 + 1)).join(" ")
  found = lines(name, F64(length) + 13.0)
  expect found.size <= 3 and found.join("").replace(" ", "") == name.replace(" ", "")
}
