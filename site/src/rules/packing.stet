// Cuts figures into parts that fit the paper, and finds each a place on a sheet. All lengths here
// are whole millimeters.
import ./joins { Room, Span, even_room, flap_size, split }

part proofs/packing

// The space above each part, where its name goes.
pub const caption_height = 7

pub table Figure | title: Str {
  base           | "Base"
  arm            | "Arm"
  working        | "The working"
}

// The box around a figure, in its own coordinates.
pub data Extent { left: Int, right: Int, top: Int, bottom: Int } where left < right and top < bottom

// What a sheet has left for parts, inside its margins, heading and rulers.
pub data Area { width: Room, height: Room } where height - caption_height > flap_size

// A figure's `count` parts are numbered from 1, row by row.
pub data Part { figure: Figure, number: Int, count: Int, columns: Int, across: Span, down: Span }

// Whether this part's left edge, or its top edge, is glued over another's flap.
pub fn Part.is_glued_at_left(self) -> Bool { (@number - 1) % @columns > 0 }
pub fn Part.is_glued_at_top(self) -> Bool { @number > @columns }

// `top` is where the part itself starts, below its caption.
pub data Placed { part: Part, sheet: Int, top: Int }

pub spec fn fits(part: Part, area: Area) -> Bool {
  part.across.length() <= area.width and 0 < part.down.length() <= area.height - caption_height
}

pub spec fn Extent.has(self, x: Int, y: Int) -> Bool { @left <= x < @right and @top <= y < @bottom }

// Whether the square millimeter at (x, y) of the figure is printed on this part.
pub spec fn Part.shows(self, x: Int, y: Int) -> Bool {
  @across.from <= x < @across.to and @down.from <= y < @down.to
}

// Columns are made equal, which keeps joins away from the tags at the ends. Rows aren't, since two
// equal rows would meet at the pin.
pub fn cut(figure: Figure, extent: Extent, area: Area) -> List<Part> {
  claim every part in result { fits(part, area) }

  // No part is dropped: the parts show all of the figure, and nothing beyond it.
  claim every x: Int, y: Int {
    extent.has(x, y) == any part in result { part.shows(x, y) }
  }

  // No part is repeated, even in a corner.
  claim every x: Int, y: Int {
    every later in 0..result.size {
      every earlier in 0..later {
        not (result[earlier].shows(x, y) and result[later].shows(x, y))
      }
    }
  }

  // A caption such as "Arm 2 of 3" is true.
  claim every i, part in result {
    part.figure == figure and part.number == i + 1 and part.count == result.size
  }

  // Every cut through the figure has a flap. The next part fits the flap on the right, and the one
  // that's `columns` later fits the flap below.
  claim every i, part in result {
    if part.across.to == extent.right {
      part.across.flap == 0
    } else {
      part.across.flap == flap_size
        and result.get(i + 1) is some(next)
        and next.across.from == part.across.to
        and next.down == part.down
    }
  }

  claim every i, part in result {
    if part.down.to == extent.bottom {
      part.down.flap == 0
    } else {
      part.down.flap == flap_size
        and result.get(i + part.columns) is some(next)
        and next.down.from == part.down.to
        and next.across == part.across
    }
  }

  claim every part in result {
    part.is_glued_at_left() == (part.across.from != extent.left)
      and part.is_glued_at_top() == (part.down.from != extent.top)
  }

  columns = split(extent.left, extent.right, even_room(extent.right - extent.left, area.width))
  rows = split(extent.top, extent.bottom, area.height - caption_height)
  count = rows.size * columns.size
  var parts = List<Part>()
  for row, down in rows {
    invariant parts.size == row * columns.size and is_grid(parts, figure, rows, columns)

    for across in columns {
      parts.push(Part {
        figure,
        number: parts.size + 1,
        count,
        columns: columns.size,
        across,
        down,
      })
    }
  }

  proof grid_covers(parts, figure, rows, columns)
  proof grid_has_neighbors(parts, figure, rows, columns)
  parts
}

spec fn is_after(later: Placed, earlier: Placed) -> Bool {
  later.sheet > earlier.sheet
    or (later.sheet == earlier.sheet
      and later.top - caption_height >= earlier.top + earlier.part.down.length())
}

pub fn stack(parts: [Part], area: Area) -> List<Placed> {
  proved require every part in parts { fits(part, area) }

  // Every part is printed once, none runs off its sheet, and none lies over another.
  claim result.map(placed => placed.part) == parts
  claim every placed in result {
    placed.sheet >= 0
      and placed.top >= caption_height
      and placed.top + placed.part.down.length() <= area.height
  }

  claim every later in 0..result.size {
    every earlier in 0..later { is_after(result[later], result[earlier]) }
  }

  var stacked = List<Placed>(), sheet = 0, used = 0
  for part in parts {
    if used + caption_height + part.down.length() > area.height {
      sheet += 1
      used = 0
    }

    stacked.push(Placed { part, sheet, top: used + caption_height })
    used += caption_height + part.down.length()
  }

  stacked
}
