// What the expedition has put on top of the sand.
import browser
import ../desert { Desert }
import ../grid { Area }
import ../year { burial_depth, slabs_on }
import ./pen { Pen, fill_disc, fill_polygon, stroke_line }

const shadow = "rgb(70 30 25 / 0.4)"

// The survey's strings follow the middle of each wall.
pub fn paint_survey(pen: Pen, floors: [Area], color: Str) {
  pen.stroke_style = color
  pen.line_width = 0.12
  pen.set_line_dash([0.3, 0.35])
  for floor in floors {
    pen.stroke_rect(
      F64(floor.x) - 0.3,
      F64(floor.y) - 0.3,
      F64(floor.width) + 0.6,
      F64(floor.height) + 0.6,
    )
  }

  pen.set_line_dash([])
}

// The tents sink to their ridges as the sand rises.
pub fn paint_camp(pen: Pen, camp: Area, desert: Desert) {
  depth = F64(slabs_on(desert, camp)) / F64(camp.size())
  showing = ((F64(burial_depth) - depth) / 4.0).clamp(0.12, 1.0)
  (x, y) = camp.middle()
  pen.stroke_style = "rgb(150 40 30 / 0.7)"
  pen.line_width = 0.12
  pen.stroke_rect(camp.x, camp.y, camp.width, camp.height)
  for (dx, dy) in [(-2.1, -0.9), (0.2, -1.3), (2.1, 1.1)] {
    paint_tent(pen, x + dx, y + dy, showing)
  }

  paint_flag(pen, x - 1.2, y + 2.2)
}

fn paint_tent(pen: Pen, x: F64, y: F64, showing: F64) {
  (side, top, bottom) = (0.85 * showing, y - 1.2, y + 1.2)
  cast = x + 2.0 * side
  fill_polygon(
    pen,
    [(x, top), (cast, top + side), (cast, bottom + side), (x - side, bottom)],
    shadow,
  )
  fill_polygon(pen, [(x - side, top), (x, top), (x, bottom), (x - side, bottom)], "#fffaf0")
  fill_polygon(pen, [(x + side, top), (x, top), (x, bottom), (x + side, bottom)], "#cbbba8")
  stroke_line(pen, (x, top - 0.15), (x, bottom + 0.15), 0.1, "#6b4a35")
}

fn paint_flag(pen: Pen, x: F64, y: F64) {
  stroke_line(pen, (x, y), (x + 1.3, y + 0.5), 0.1, shadow)
  stroke_line(pen, (x, y), (x, y - 1.6), 0.12, "#4a2e1e")
  fill_polygon(pen, [(x, y - 1.6), (x + 1.4, y - 1.2), (x, y - 0.8)], "#c22f22")
}
