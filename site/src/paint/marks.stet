// What the expedition has put on top of the sand.
import browser
import ../desert { Desert }
import ../fence { Fence, fence_height }
import ../grid { Area, Cell, Spot }
import ../year { burial_depth, slabs_on }
import ./pen { Pen, fill_disc, fill_polygon, stroke_line }

const shadow = "rgb(70 30 25 / 0.4)"

// The buried walls, as the survey has them.
pub fn paint_survey(pen: Pen, walls: [Cell]) {
  for (offset, color) in [(-0.14, "rgb(255 244 214 / 0.55)"), (0.0, "rgb(128 66 34 / 0.62)")] {
    pen.fill_style = color
    for cell in walls {
      (x, y) = Spot.of_cell(cell).middle()
      pen.fill_rect(x - 0.42 + offset, y - 0.42 + offset, 0.84, 0.84)
    }
  }
}

// Once the wind is blowing, only a faint string is left round each floor.
pub fn paint_strings(pen: Pen, floors: [Area]) {
  pen.stroke_style = "rgb(70 35 20 / 0.35)"
  pen.line_width = 0.12
  pen.set_line_dash([0.3, 0.35])
  for floor in floors { pen.stroke_rect(floor.x, floor.y, floor.width, floor.height) }
  pen.set_line_dash([])
}

// Bare ground is darker than sand, so its dots are pale.
pub fn paint_shelter(pen: Pen, sheltered: [Bool], desert: Desert) {
  for cell, is_sheltered in sheltered {
    if not is_sheltered { continue }
    (x, y) = Spot.of_cell(cell).middle()
    color = if desert.depth(cell) == 0 { "rgb(253 230 180 / 0.9)" } else { "rgb(110 45 25 / 0.5)" }
    fill_disc(pen, x, y, 0.2, color)
  }
}

// Each stake casts a shadow as long as the part of it that's above the sand, and a buried one
// leaves only a faint dot.
pub fn paint_fence(pen: Pen, fence: Fence, tops: [u8], desert: Desert, color: Str) {
  cells = fence.cells()
  stakes = 3 * max(fence.length(), 1)
  for stake in 0..=stakes {
    (x, y) = fence.point_at(F64(stake) / F64(stakes))
    cell = cells[stake * (cells.size - 1) / stakes]
    showing = F64(tops[cell] - desert.depth(cell)) / F64(fence_height)
    if showing <= 0.0 {
      fill_disc(pen, x, y, 0.07, shadow)
      continue
    }

    stroke_line(pen, (x, y), (x + 1.7 * showing, y + 0.7 * showing), 0.17, shadow)
    fill_disc(pen, x, y, if stake % 6 == 0 { 0.3 } else { 0.2 }, color)
  }
}

pub fn paint_handles(pen: Pen, fence: Fence, color: Str) {
  for (x, y) in [fence.from.middle(), fence.to.middle()] {
    fill_disc(pen, x, y, 0.65, color)
    fill_disc(pen, x, y, 0.4, "#fffaf0")
  }
}

// The tents sink to their ridges as the sand rises.
pub fn paint_camp(pen: Pen, camp: Area, desert: Desert) {
  depth = F64(slabs_on(desert, camp)) / F64(camp.size())
  showing = ((F64(burial_depth) - depth) / 4.0).clamp(0.12, 1.0)
  (x, y) = camp.middle()
  pen.stroke_style = "rgb(150 40 30 / 0.7)"
  pen.line_width = 0.12
  pen.stroke_rect(camp.x, camp.y, camp.width, camp.height)
  for (dx, dy) in [(-2.1, -0.9), (0.2, -1.3), (2.1, 1.1)] {
    paint_tent(pen, x + dx, y + dy, showing)
  }

  paint_flag(pen, x - 1.2, y + 2.2)
}

fn paint_tent(pen: Pen, x: F64, y: F64, showing: F64) {
  (side, top, bottom) = (0.85 * showing, y - 1.2, y + 1.2)
  cast = x + 2.0 * side
  fill_polygon(
    pen,
    [(x, top), (cast, top + side), (cast, bottom + side), (x - side, bottom)],
    shadow,
  )
  fill_polygon(pen, [(x - side, top), (x, top), (x, bottom), (x - side, bottom)], "#fffaf0")
  fill_polygon(pen, [(x + side, top), (x, top), (x, bottom), (x + side, bottom)], "#cbbba8")
  stroke_line(pen, (x, top - 0.15), (x, bottom + 0.15), 0.1, "#6b4a35")
}

fn paint_flag(pen: Pen, x: F64, y: F64) {
  stroke_line(pen, (x, y), (x + 1.3, y + 0.5), 0.1, shadow)
  stroke_line(pen, (x, y), (x, y - 1.6), 0.12, "#4a2e1e")
  fill_polygon(pen, [(x, y - 1.6), (x + 1.4, y - 1.2), (x, y - 0.8)], "#c22f22")
}
