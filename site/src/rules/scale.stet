// From lengths on the ground to lengths on paper. Paper is measured in whole micrometers, so that
// the direction of each rounding can be proved.
import ./units { Length, Units, from_inches, hundredths_text }

// A millimeter and an inch of paper.
pub const mm = 1000
pub const inch = 25_400

// A Length's steps add up to a true meter, a true foot and a true inch.
claim Units.metric.from_whole(1) * Units.metric.micrometers == 1000 * mm
claim Units.us.from_whole(1) * Units.us.micrometers == 12 * inch and 10 * inch == 254 * mm
claim from_inches(1) * Units.us.micrometers == inch

// The N of a scale of 1:N, in hundredths, since a drawing that was reduced to fit its paper can
// have a scale such as 1:282.84. Past 1:1250, the pieces are too small to use.
pub type Ratio = Int where 1000 <= it <= 125_000

pub data Scale { ratio: Ratio, units: Units }

// For a reach, which must never look longer than it is.
pub fn Scale.inward(self, length: Length) -> Int {
  spec ground = length * @units.micrometers * 100
  claim result * @ratio <= ground < (result + 1) * @ratio

  length * @units.micrometers * 100 / @ratio
}

// For the room that the crane takes up, which must never look smaller than it is.
pub fn Scale.outward(self, length: Length) -> Int {
  spec ground = length * @units.micrometers * 100
  claim (result - 1) * @ratio < ground <= result * @ratio

  (length * @units.micrometers * 100).ceil_div(@ratio)
}

// How long a meter is on paper, even in a job in feet.
pub fn Scale.meter(self) -> Int {
  Scale { ..self, units: :metric }.inward(Units.metric.from_whole(1))
}

pub fn Scale.name(self) -> Text { "1:{hundredths_text(@ratio)}" }

// The scale as a ruler shows it, such as "1 cm = 2 m" or "1 in = 20 ft".
pub fn Scale.meaning(self) -> Text {
  (on_paper, per_unit) = if @units == :metric { ("1 cm", 100) } else { ("1 in", 12) }
  sign = if @ratio % per_unit == 0 { "=" } else { "≈" }
  hundredths = (@ratio + per_unit / 2) / per_unit
  "{on_paper} {sign} {@units.length_text(@units.from_hundredths(hundredths))}"
}

// The artwork is drawn in millimeters.
pub fn in_mm(micrometers: Int) -> F64 { F64(micrometers) / F64(mm) }
