// A dot for each cell that holds some of the city's sand, whose area shows how many slabs.
import browser
import ../dig { Dig }
import ../grid { Spot }
import ../sand { Sand }
import ../whereabouts { Place, place_of }
import ./color { Color, hex }
import ./pen { Pen, fill_disc }

pub table dot_color(place: Place) -> Color {
  :city   => hex(0xc98a1b)
  :camp   => hex(0xd6402b)
  :desert => hex(0x2a64b8)
}

pub fn paint(pen: Pen, dig: Dig, city_sand: Sand) {
  pen.stroke_style = dot_color(:city).css()
  pen.line_width = 0.2
  pen.stroke_rect(dig.city.x, dig.city.y, dig.city.width, dig.city.height)
  fills = Place.all.map(place => dot_color(place).css())
  for cell, slabs in city_sand.depths {
    if slabs == 0 { continue }
    (x, y) = Spot.of_cell(cell).middle()
    fill_disc(pen, x, y, 0.25 * F64(slabs).sqrt(), fills[Int(place_of(dig, cell))])
  }
}
