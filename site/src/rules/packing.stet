// Cuts figures into parts that fit the paper, and finds each a place on a sheet. All lengths here
// are whole millimeters.
import ./joins { Room, Span, even_room, split }

// The space above each part, where its name goes.
pub const caption_height = 7

pub table Figure | title: Str {
  base           | "Base"
  arm            | "Arm"
  working        | "The working"
}

// The box around a figure, in its own coordinates.
pub data Extent { left: Int, right: Int, top: Int, bottom: Int } where left < right and top < bottom

// What a sheet has left for parts, inside its margins, heading and rulers.
pub data Area { width: Room, height: Room } where height - caption_height > joins.flap_size

// A figure's `count` parts are numbered from 1, row by row.
pub data Part { figure: Figure, number: Int, count: Int, columns: Int, across: Span, down: Span }

// `top` is where the part itself starts, below its caption.
pub data Placed { part: Part, sheet: Int, top: Int }

spec fn fits(part: Part, area: Area) -> Bool {
  part.across.length() <= area.width and 0 < part.down.length() <= area.height - caption_height
}

// Columns are made equal, which keeps joins away from the tags at the ends. Rows aren't, since two
// equal rows would meet at the pin.
pub fn cut(figure: Figure, extent: Extent, area: Area) -> List<Part> {
  claim every part in result { fits(part, area) }

  columns = split(extent.left, extent.right, even_room(extent.right - extent.left, area.width))
  rows = split(extent.top, extent.bottom, area.height - caption_height)
  count = rows.size * columns.size
  var parts = List<Part>()
  for down in rows {
    for across in columns {
      parts.push(Part {
        figure,
        number: parts.size + 1,
        count,
        columns: columns.size,
        across,
        down,
      })
    }
  }

  parts
}

spec fn is_after(later: Placed, earlier: Placed) -> Bool {
  later.sheet > earlier.sheet
    or (later.sheet == earlier.sheet
      and later.top - caption_height >= earlier.top + earlier.part.down.length())
}

pub fn stack(parts: [Part], area: Area) -> List<Placed> {
  proved require every part in parts { fits(part, area) }

  // Every part is printed once, none runs off its sheet, and none lies over another.
  claim result.map(placed => placed.part) == parts
  claim every placed in result {
    placed.sheet >= 0
      and placed.top >= caption_height
      and placed.top + placed.part.down.length() <= area.height
  }

  claim every later in 0..result.size {
    every earlier in 0..later { is_after(result[later], result[earlier]) }
  }

  var stacked = List<Placed>(), sheet = 0, used = 0
  for part in parts {
    if used + caption_height + part.down.length() > area.height {
      sheet += 1
      used = 0
    }

    stacked.push(Placed { part, sheet, top: used + caption_height })
    used += caption_height + part.down.length()
  }

  stacked
}
