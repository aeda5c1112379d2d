// A dot for each cell that holds some of the city's sand, whose area shows how many slabs.
import browser
import ../dig { Dig }
import ../grid { Spot }
import ../sand { Sand }
import ../whereabouts { Place, place_of }
import ./pen { Pen, fill_disc }

table color_of(place: Place) -> Str {
  :city   => "#c98a1b"
  :camp   => "#d6402b"
  :desert => "#2a64b8"
}

pub fn paint(pen: Pen, dig: Dig, city_sand: Sand) {
  pen.stroke_style = color_of(:city)
  pen.line_width = 0.2
  pen.stroke_rect(dig.city.x, dig.city.y, dig.city.width, dig.city.height)
  for cell, slabs in city_sand.depths {
    if slabs == 0 { continue }
    (x, y) = Spot.of_cell(cell).middle()
    fill_disc(pen, x, y, 0.25 * F64(slabs).sqrt(), color_of(place_of(dig, cell)))
  }
}
