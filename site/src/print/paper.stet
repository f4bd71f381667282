// The paper, which is always used in landscape. Lengths are whole millimeters.
import json { Json }
import ../rules/packing { Area }

// style.css has an @page rule for each of these.
pub table Paper | label: Str | width: Int | height: Int {
  a4            | "A4"       | 297        | 210
  a3            | "A3"       | 420        | 297
  letter        | "Letter"   | 279        | 215
  tabloid       | "11 × 17"  | 431        | 279
}

pub Paper is Json

// The @page rules leave 10 mm on each side. One more is spare, since a browser shrinks a sheet that
// comes out a hair too wide.
const margins = 21

pub const heading_height = 11
pub const footer_height = 26
pub const side_ruler_width = 11

pub fn Paper.printed_width(self) -> Int { @width - margins }
pub fn Paper.printed_height(self) -> Int { @height - margins }

pub fn Paper.area(self) -> Area {
  // The parts leave room for the heading, the rulers, and a margin of 10 mm all around.
  claim 10 + side_ruler_width + result.width + 10 < @width
  claim 10 + heading_height + result.height + footer_height + 10 < @height

  Area {
    width: @printed_width() - side_ruler_width,
    height: @printed_height() - heading_height - footer_height,
  }
}
