// The comparison on paper: lines of text in columns, over as many sheets as it takes.
import ../art/lettering
import ../print/paper { Paper, heading_height }
import ./comparison { Cell, Column, Comparison, LoadHeading, needs_mending }

pub const text_size = 2.8
pub const line_height = 3.5
pub const row_padding = 1.6
pub const gutter = 3.0

const loads_width = 46.0
const widest_column = 70.0

// This holds any name with its flags. Only a long list of rises runs on below it.
const most_heading_lines = 24

pub data Line { text: Text, is_bold: Bool = false, is_red: Bool = false }

// The first cell is the load's, and each setup has one after it.
pub data Strip { cells: List<List<Line>>, is_ruled: Bool = true }

pub fn Strip.height(self) -> F64 {
  lines = @cells.map(cell => cell.size).max() else 0
  F64(lines) * line_height + (if @is_ruled { row_padding } else { 0.0 })
}

// Every sheet starts with the setups' headings, so that no answer is without its name and flags.
pub data Layout { caption: Text, column_width: F64, headings: Strip, sheets: List<List<Strip>> }

pub fn Layout.left(self, cell: Int) -> F64 {
  if cell == 0 { 0.0 } else { loads_width + F64(cell - 1) * @column_width }
}

pub fn Layout.new(comparison: Comparison, paper: Paper) -> Layout {
  columns = comparison.columns
  column_width = min((F64(paper.printed_width()) - loads_width) / F64(columns.size), widest_column)
  headings: List<List<Line>> =
    [[]] + columns.map(column => heading_lines(column, column_width - gutter))
  top = Strip {
    cells: headings.map(lines => lines[..min(lines.size, most_heading_lines)]),
    is_ruled: false,
  }

  var strips = List<Strip>()
  for at in most_heading_lines..(headings.map(lines => lines.size).max() else 0) {
    cells = headings.map(lines => if at < lines.size { [lines[at]] } else { List<Line>() })
    strips.push(Strip { cells, is_ruled: false })
  }

  for index, load in comparison.loads {
    answers = columns.map(column => column.answers.map(it => cell_lines(it.cells[index])) else [])
    strips.push(Strip { cells: [load_lines(load, index)] + answers })
  }

  room = F64(paper.printed_height() - heading_height) - 2.0 * row_padding - top.height()
  Layout {
    caption: comparison.caption else "",
    column_width,
    headings: top,
    sheets: deal(strips, room),
  }
}

fn heading_lines(column: Column, room: F64) -> List<Line> {
  var lines =
    lettering.wrap(column.title, text_size, room).map(text => Line { text, is_bold: true })
  if column.answers is none {
    lines.push(Line { text: needs_mending, is_bold: true, is_red: true })
  }

  if column.answers?.tally is some(text) { lines.push(Line { text }) }
  for phrases in column.flags + [column.answers?.rises else []] {
    // In so narrow a column, a long phrase has to be broken between its words.
    pieces = phrases.flat_map(phrase => lettering.wrap(phrase, text_size, room))
    lines += lettering.wrap_phrases(pieces, text_size, room)
      .map(text => Line { text, is_red: true })
  }

  lines
}

fn load_lines(load: LoadHeading, index: Int) -> List<Line> {
  name = lettering.wrap("{index + 1}. {load.name}", text_size, loads_width - gutter)
  name.map(text => Line { text, is_bold: true })
    + [load.need].filter_map(need => Line { text: try need })
}

fn cell_lines(cell: Cell) -> List<Line> {
  var lines = List<Line>()
  if cell.reach is some(text) { lines.push(Line { text }) }
  if cell.outcome is some(text) {
    lines.push(Line { text, is_bold: true, is_red: not cell.makes_it })
  }

  if cell.share is some(text) { lines.push(Line { text }) }
  lines
}

// Fills one sheet after another.
fn deal(strips: [Strip], room: F64) -> List<List<Strip>> {
  // No strip is lost, repeated or moved.
  claim result.size > 0 and result.flat_map(sheet => sheet) == strips

  var sheets = List<List<Strip>>(), sheet = List<Strip>(), used = 0.0
  for strip in strips {
    if not sheet.is_empty() and used + strip.height() > room {
      sheets.push(replace(edit sheet, []))
      used = 0.0
    }

    sheet.push(strip)
    used += strip.height()
  }

  sheets.push(sheet)
  sheets
}
