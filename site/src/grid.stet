// The map is a grid of cells, each a meter square. x runs east, and y runs south.
import json { Json }

pub const columns = 96
pub const rows = 60
pub const cell_count = columns * rows

// Cells are numbered row by row, from the north-west corner.
pub type Cell = Int where 0 <= it < cell_count
pub type Column = Int where 0 <= it < columns
pub type Row = Int where 0 <= it < rows

pub fn is_on_map(x: Int, y: Int) -> Bool { 0 <= x < columns and 0 <= y < rows }

pub fn cell_at(x: Column, y: Row) -> Cell {
  claim column_of(result) == x and row_of(result) == y

  y * columns + x
}

pub fn column_of(cell: Cell) -> Column { cell % columns }
pub fn row_of(cell: Cell) -> Row { cell / columns }

pub data Spot { x: Column, y: Row }
pub Spot is Json

// The spot on the map that's nearest to any pair of coordinates.
pub fn Spot.nearest(x: Int, y: Int) -> Spot {
  Spot { x: x.clamp(0, columns - 1), y: y.clamp(0, rows - 1) }
}

pub fn Spot.of_cell(cell: Cell) -> Spot { Spot { x: column_of(cell), y: row_of(cell) } }
pub fn Spot.cell(self) -> Cell { cell_at(@x, @y) }

pub fn Spot.middle(self) -> (F64, F64) { (F64(@x) + 0.5, F64(@y) + 0.5) }

// The way that something moves. A wind that heads east is what people call a west wind.
pub table Heading | dx: Int | dy: Int | source: Str {
  east            | 1       | 0       | "west"
  south_east      | 1       | 1       | "north-west"
  south           | 0       | 1       | "north"
  south_west      | -1      | 1       | "north-east"
  west            | -1      | 0       | "east"
  north_west      | -1      | -1      | "south-east"
  north           | 0       | -1      | "south"
  north_east      | 1       | -1      | "south-west"
}

// Turns clockwise by so many eighths of a circle.
pub fn Heading.turned(self, eighths: Int) -> Heading {
  Heading.all[(Int(self) + eighths).floor_mod(8)]
}

// Whether the two are the same, or an eighth of a circle apart.
pub spec fn Heading.is_close_to(self, other: Heading) -> Bool {
  @dx * other.dx + @dy * other.dy > 0
}

// A rectangle of cells that lies wholly on the map.
pub data Area { x: Column, y: Row, width: Size, height: Size }
  where width >= 1 and height >= 1 and x + width <= columns and y + height <= rows

pub fn Area.size(self) -> Int { @width * @height }

pub fn Area.has(self, cell: Cell) -> Bool {
  @x <= column_of(cell) < @x + @width and @y <= row_of(cell) < @y + @height
}

pub fn Area.cells(self) -> List<Cell> {
  claim result.size == @size()
  claim every cell: Cell { result.has(cell) == @has(cell) }
  claim every i in 1..result.size { result[i - 1] < result[i] }

  var cells = List<Cell>()
  for y in @y..@y + @height {
    for x in @x..@x + @width { cells.push(cell_at(x, y)) }
  }

  cells
}

pub fn Area.middle(self) -> (F64, F64) {
  (F64(@x) + F64(@width) / 2.0, F64(@y) + F64(@height) / 2.0)
}

// The area with one more cell on every side, which has to be on the map too.
pub fn Area.grown(self) -> Area {
  Area { x: @x - 1, y: @y - 1, width: @width + 2, height: @height + 2 }
}
