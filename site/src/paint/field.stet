// A field has a number for each cell. These turn the blocky slabs into smooth ground to look at.
import ../grid { cell_count, columns, rows }

pub const pixels_per_cell = 8
pub const picture_width = columns * pixels_per_cell
pub const picture_height = rows * pixels_per_cell

// Beyond the map's edge, a field goes on as it was at the edge.
pub fn value_at(field: [F64], x: Int, y: Int) -> F64 {
  field[y.clamp(0, rows - 1) * columns + x.clamp(0, columns - 1)]
}

pub fn blurred(field: [F64]) -> List<F64> { blurred_along(blurred_along(field, 1, 0), 0, 1) }

fn blurred_along(field: [F64], dx: Int, dy: Int) -> List<F64> {
  List.filled_by(cell_count, cell => {
    (x, y) = (cell % columns, cell / columns)
    (value_at(field, x - dx, y - dy) + 2.0 * field[cell] + value_at(field, x + dx, y + dy)) / 4.0
  })
}

// Fills `line` with one row of the picture, by a quadratic spline through the field.
pub fn sample_row(field: [F64], pixel_y: Size, edit line: [F64]) {
  y = pixel_y / pixels_per_cell
  down = pixel_y % pixels_per_cell
  var left = blend_column(field, 0, y, down)
  var middle = left
  for x in 0..columns {
    right = blend_column(field, x + 1, y, down)
    for across in 0..pixels_per_cell {
      line[x * pixels_per_cell + across] = blend(left, middle, right, across)
    }

    left = middle
    middle = right
  }
}

fn blend_column(field: [F64], x: Int, y: Int, down: Int) -> F64 {
  blend(value_at(field, x, y - 1), value_at(field, x, y), value_at(field, x, y + 1), down)
}

inline fn blend(before: F64, here: F64, after: F64, pixel: Int) -> F64 {
  t = (F64(pixel) + 0.5) / F64(pixels_per_cell)
  here + (before - here) * (1.0 - t) * (1.0 - t) / 2.0 + (after - here) * t * t / 2.0
}
