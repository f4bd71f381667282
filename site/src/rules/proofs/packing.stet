// Why a list that's filled row by row is a grid.
part of packing

spec fn is_grid(parts: [Part], figure: Figure, rows: [Span], columns: [Span]) -> Bool {
  columns.size > 0 and every i, part in parts {
    part.figure == figure
      and part.number == i + 1
      and part.count == rows.size * columns.size
      and part.columns == columns.size
      and 0 <= i / columns.size < rows.size
      and part.down == rows[i / columns.size]
      and part.across == columns[i % columns.size]
  }
}

proof fn cell_at(row: Int, column: Int, width: Int) {
  require row >= 0 and 0 <= column < width
  claim (row * width + column) / width == row and (row * width + column) % width == column
}

proof fn grid_covers(parts: [Part], figure: Figure, rows: [Span], columns: [Span]) {
  require is_grid(parts, figure, rows, columns) and parts.size == rows.size * columns.size
  claim every down in rows {
    every across in columns {
      any part in parts { part.down == down and part.across == across }
    }
  }

  prove every row, down in rows {
    every column, across in columns {
      any part in parts { part.down == down and part.across == across }
    }
  } by {
    cell_at(row, column, columns.size)
  }
}

proof fn grid_has_neighbors(parts: [Part], figure: Figure, rows: [Span], columns: [Span]) {
  require is_grid(parts, figure, rows, columns) and parts.size == rows.size * columns.size

  spec width = columns.size
  claim every i, part in parts {
    if i % width + 1 < width {
      i + 1 < parts.size
        and parts[i + 1].down == part.down
        and parts[i + 1].across == columns[i % width + 1]
    }
  }

  claim every i, part in parts {
    if i / width + 1 < rows.size {
      i + width < parts.size
        and parts[i + width].across == part.across
        and parts[i + width].down == rows[i / width + 1]
    }
  }
}
