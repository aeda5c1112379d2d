pub data Color { red: F64, green: F64, blue: F64 }

pub fn hex(code: u32) -> Color {
  Color { red: F64(code >> 16), green: F64((code >> 8) & 255), blue: F64(code & 255) }
}

pub fn Color.css(self) -> Text { "rgb({@red.round()} {@green.round()} {@blue.round()})" }

pub fn Color.mixed(self, other: Color, share: F64) -> Color {
  Color {
    red: @red + (other.red - @red) * share,
    green: @green + (other.green - @green) * share,
    blue: @blue + (other.blue - @blue) * share,
  }
}

// The color at a position from 0 to 1 along evenly spaced stops.
pub fn along(stops: [Color], position: F64) -> Color {
  scaled = position.clamp(0.0, 1.0) * F64(stops.size - 1)
  index = scaled.floor().to_int_clamped(0, stops.size - 2)
  stops[index].mixed(stops[index + 1], scaled - F64(index))
}

expect along([hex(0x000000), hex(0x204060), hex(0xffffff)], 0.25) == hex(0x102030)
expect along([hex(0x000000), hex(0x204060)], 7.0) == hex(0x204060)
