// Helpers for drawing on the map's canvases, where one unit is one cell.
import browser
import math { tau }
import ../grid { Area, columns, rows }

pub type Pen = CanvasRenderingContext2D

// Wipes a canvas, and returns its pen, scaled to the map.
pub fn fresh_pen(canvas: HTMLCanvasElement) -> Pen? {
  pen = try canvas.get_context("2d")
  pen.reset()
  pen.scale(F64(canvas.width) / F64(columns), F64(canvas.height) / F64(rows))
  pen.line_cap = :round
  pen.line_join = :round
  pen
}

pub fn fill_area(pen: Pen, area: Area, color: Str) {
  pen.fill_style = color
  pen.fill_rect(area.x, area.y, area.width, area.height)
}

pub fn fill_disc(pen: Pen, x: F64, y: F64, radius: F64, color: Str) {
  pen.fill_style = color
  pen.begin_path()
  pen.arc(x, y, radius, 0, tau)
  pen.fill()
}

pub fn fill_polygon(pen: Pen, corners: [(F64, F64)], color: Str) {
  pen.fill_style = color
  pen.begin_path()
  for (x, y) in corners { pen.line_to(x, y) }
  pen.fill()
}

pub fn stroke_line(pen: Pen, from: (F64, F64), to: (F64, F64), width: F64, color: Str) {
  pen.stroke_style = color
  pen.line_width = width
  pen.begin_path()
  pen.move_to(from.0, from.1)
  pen.line_to(to.0, to.1)
  pen.stroke()
}
