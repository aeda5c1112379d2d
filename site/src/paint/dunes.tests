import ../grid { Area, column_of }
import ./field { pixels_per_cell }

const anywhere = Area { x: 0, y: 0, width: 1, height: 1 }

// The red and the opacity in the middle of a cell.
fn look_at(pixels: [u8], x: Int, y: Int) -> (u8, u8) {
  start = ((y * pixels_per_cell + 4) * picture_width + x * pixels_per_cell + 4) * 4
  (pixels[start], pixels[start + 3])
}

test "sand hides the ground where it lies on the last evening, even if it's a single slab" {
  buried = Desert(List.filled(cell_count, u8(4)), anywhere)
  var depths = List.filled_by(cell_count, cell => if column_of(cell) < 20 { u8(1) } else { 0 })
  depths[10 * columns + 50] = 1
  pixels = picture([buried, Desert(depths, anywhere)], Texture())
  expect look_at(pixels, 18, 10).1 == 255 and look_at(pixels, 21, 10).1 == 0
  expect look_at(pixels, 50, 10).1 > 128 and look_at(pixels, 52, 10).1 == 0
}

test "a ridge is lit on its west side, and shaded on its east" {
  ridge = List.filled_by(cell_count, cell => u8(max(12 - 2 * (column_of(cell) - 40).abs(), 2)))
  pixels = picture([Desert(ridge, anywhere)], Texture())
  expect look_at(pixels, 37, 30).0 > look_at(pixels, 10, 30).0 > look_at(pixels, 43, 30).0
}
