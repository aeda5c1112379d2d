// The draftsman's plan, in ink and wash, of everything that has ever been bare.
import browser
import ../dig { Dig }
import ../grid { Area, Cell, cell_count, column_of, columns, row_of, rows }
import ../year { Year }
import ./color { Color, hex }
import ./pen { Pen, fill_area, stroke_line }

// The plan's colors, in the order of its legend.
pub table Wash     | title: Str        | color: Color {
  paper            | "Never bare"      | hex(0xfbf5e6)
  open_ground      | "Open ground"     | hex(0xe7d8b5)
  wall             | "Wall"            | hex(0x33241a)
  street           | "Street"          | hex(0x78748c)
  glimpsed_floor   | "Floor glimpsed"  | hex(0xe0a97e)
  discovered_floor | "Room discovered" | hex(0x7dbdb0)
}

pub fn paint(pen: Pen, dig: Dig, year: Year, day: Size) {
  fill_area(pen, Area { x: 0, y: 0, width: columns, height: rows }, Wash.paper.color.css())
  glimpsed = List.filled_by(cell_count, cell => year.is_glimpsed(cell, day))
  wash(pen, List.filled_by(cell_count, cell => cell), glimpsed, :open_ground)
  wash(pen, dig.city.cells(), glimpsed, :street)
  for i, room in dig.rooms {
    floor: Wash = if year.is_discovered(i, day) { :discovered_floor } else { :glimpsed_floor }
    wash(pen, room.floor.cells(), glimpsed, floor)
  }

  paint_graticule(pen)
  wash(pen, dig.walls(), glimpsed, :wall)
}

// Colors those of the cells that have been glimpsed.
fn wash(pen: Pen, cells: [Cell], glimpsed: [Bool], kind: Wash) {
  pen.fill_style = kind.color.css()
  for cell in cells {
    if glimpsed[cell] { pen.fill_rect(column_of(cell), row_of(cell), 1, 1) }
  }
}

// The lines are ten meters apart.
fn paint_graticule(pen: Pen) {
  faint = "rgb(51 36 26 / 0.13)"
  for x in 10..columns by 10 {
    stroke_line(pen, (F64(x), 0.0), (F64(x), F64(rows)), 0.06, faint)
  }

  for y in 10..rows by 10 {
    stroke_line(pen, (0.0, F64(y)), (F64(columns), F64(y)), 0.06, faint)
  }
}
