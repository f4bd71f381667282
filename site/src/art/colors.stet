pub const ink: Literal = "#1d2433"
pub const crane_yellow: Literal = "#ffc928"
pub const warning_red: Literal = "#d21f1f"

// None of these is the crane's yellow or a warning's red, and white numbers can be read on each.
const load_colors: List<Literal> = [
  "#d6247f", "#1668dc", "#0a8a4c", "#e06200", "#7a3fd1", "#008494", "#8a5a2b", "#6b8500", "#1f2f70",
  "#7d1548",
]

pub fn of_load(index: Int) -> Literal { load_colors[index % load_colors.size] }
