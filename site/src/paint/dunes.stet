// Turns depths of sand into a picture of dunes under a low sun, which is clear where ground is
// bare.
import ../desert { Desert }
import ../dice { Dice }
import ../grid { cell_count, columns }
import ./color { along, hex }
import ./field { blurred, picture_height, picture_width, sample_row, value_at }

const shades = 256

const sand_colors = [
  hex(0x6b3f3a),
  hex(0x8f5238),
  hex(0xc07a41),
  hex(0xe3a95f),
  hex(0xf3c983),
  hex(0xfde6b4),
]

const palette = List.filled_by(shades, shade => along(sand_colors, F64(shade) / F64(shades)))

// A shadow's edge drops by this many slabs for each cell that it stretches.
const sun_slope = 0.5

// Ripples and grain, which are worked out once and then laid over every picture.
pub type Texture { ripples: List<F32>, grain: List<F32> }

pub fn Texture.new() -> Texture {
  var dice = Dice(1, 0)
  Texture {
    ripples: List.filled_by(picture_width * picture_height, pixel => {
      (x, y) = (F64(pixel % picture_width), F64(pixel / picture_width))
      winding = 1.1 * (y / 19.0 + x / 47.0).sin() + 0.45 * (y / 7.3 - x / 23.0).sin()
      F32(200.0 + x / 7.0 + y / 19.0 + winding)
    }),
    grain: List.filled_by(picture_width * picture_height, _ => F32(dice.fraction() - 0.5)),
  }
}

// Returns four bytes for each pixel. The last of the evenings is the one that's shown, and any
// before it only steady the relief, which would otherwise shimmer from day to day.
pub fn picture(evenings: [Desert], texture: Texture) -> List<u8> {
  shown = evenings.last() else panic("there's an evening to show")
  heights = blurred(blurred(average_depths(evenings)))
  light = light_on(heights)
  shadows = shadows_on(heights)
  cover = List.filled_by(cell_count, cell => F64(min(shown.depth(cell), 1)))

  var pixels = List.filled(picture_width * picture_height * 4, u8(0))
  var height_row = List.filled(picture_width, 0.0)
  var light_row = List.filled(picture_width, 0.0)
  var shadow_row = List.filled(picture_width, 0.0)
  var cover_row = List.filled(picture_width, 0.0)
  for y in 0..picture_height {
    sample_row(heights, y, edit height_row)
    sample_row(light, y, edit light_row)
    sample_row(shadows, y, edit shadow_row)
    sample_row(cover, y, edit cover_row)
    for x in 0..picture_width {
      pixel = y * picture_width + x
      grain = F64(texture.grain[pixel])
      ripple = zigzag(F64(texture.ripples[pixel]) + 0.45 * height_row[x])
      sunlight = 1.0 - (2.5 * shadow_row[x]).clamp(0.0, 1.0)
      brightness = light_row[x] + sunlight * (0.2 + 0.07 * ripple) + 0.035 * grain
      shade = palette[(brightness * F64(shades)).to_int_clamped(0, shades - 1)]
      pixels[pixel * 4] = byte(shade.red)
      pixels[pixel * 4 + 1] = byte(shade.green)
      pixels[pixel * 4 + 2] = byte(shade.blue)
      pixels[pixel * 4 + 3] = byte((cover_row[x] * (1.0 + 0.35 * grain) - 0.14) * 480.0)
    }
  }

  pixels
}

fn average_depths(evenings: [Desert]) -> List<F64> {
  List.filled_by(cell_count, cell => {
    F64(evenings.sum(desert => desert.depth(cell))) / F64(evenings.size)
  })
}

// How bright each cell is, from 0 to 1, with the sun low in the west-north-west.
fn light_on(heights: [F64]) -> List<F64> {
  List.filled_by(cell_count, cell => {
    (x, y) = (cell % columns, cell / columns)
    rise_east = value_at(heights, x + 1, y) - value_at(heights, x - 1, y)
    rise_south = value_at(heights, x, y + 1) - value_at(heights, x, y - 1)
    facing = 0.125 * rise_east + 0.08 * rise_south
    0.37 + 0.012 * heights[cell] + facing / (1.0 + 3.0 * facing.abs())
  })
}

// How many slabs each cell lies below the edge of a dune's shadow, which is negative in the sun.
fn shadows_on(heights: [F64]) -> List<F64> {
  List.filled_by(cell_count, cell => {
    (x, y) = (cell % columns, cell / columns)
    var edge = 0.0
    for distance in 1..=8 {
      caster = value_at(heights, x - distance, y - distance / 2)
      edge = max(edge, caster - sun_slope * F64(distance))
    }

    edge - heights[cell]
  })
}

// Runs from -0.5 to 0.5 and back, once for each whole number.
inline fn zigzag(phase: F64) -> F64 { 2.0 * (phase - phase.floor() - 0.5).abs() - 0.5 }

inline fn byte(level: F64) -> u8 { u8(level.to_int_clamped(0, 255)) }
