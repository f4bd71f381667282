// The longest names that the form takes, and the longest lengths on paper.
import ../rules/scale { mm }

pub const max_setup_letters = 90
pub const max_name_letters = 36

// A slip in the scale could otherwise ask for thousands of sheets.
pub const longest_arm = 3000 * mm
pub const longest_base_measure = 500 * mm
