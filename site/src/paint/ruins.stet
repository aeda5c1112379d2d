// What lies under the sand: hard ground, cobbled streets, floors and walls.
import browser
import math { tau }
import ../dice { Dice }
import ../dig { Dig, Paving, Room }
import ../grid { Area, column_of, columns, row_of, rows }
import ./color { Color, hex }
import ./pen { Pen, fill_area, fill_disc, fill_polygon }

pub fn paint(pen: Pen, dig: Dig) {
  var dice = Dice(dig.climate.seed, 0)
  paint_hardpan(pen, edit dice)
  paint_streets(pen, dig.city, edit dice)
  for room in dig.rooms { paint_floor(pen, room, edit dice) }
  paint_walls(pen, dig, edit dice)
}

fn weathered(color: Color, edit dice: Dice) -> Text {
  color.mixed(hex(0x30241f), 0.22 * dice.fraction()).css()
}

fn paint_hardpan(pen: Pen, edit dice: Dice) {
  fill_area(pen, Area { x: 0, y: 0, width: columns, height: rows }, "#8d7562")
  for _ in 0..5000 {
    (x, y) = (dice.fraction() * F64(columns), dice.fraction() * F64(rows))
    fill_disc(
      pen,
      x,
      y,
      0.05 + 0.13 * dice.fraction(),
      if dice.chance(50) { "#a08873" } else { "#796252" },
    )
  }
}

fn paint_streets(pen: Pen, city: Area, edit dice: Dice) {
  fill_area(pen, city, "#5f5149")
  for cell in city.cells() {
    for (dx, dy) in [(0.25, 0.25), (0.75, 0.3), (0.3, 0.75), (0.75, 0.75)] {
      x = F64(column_of(cell)) + dx + 0.12 * (dice.fraction() - 0.5)
      y = F64(row_of(cell)) + dy + 0.12 * (dice.fraction() - 0.5)
      fill_disc(pen, x, y, 0.2 + 0.06 * dice.fraction(), weathered(hex(0x8b7d72), edit dice))
    }
  }
}

table tile_color(paving: Paving) -> u32 {
  :earth     => 0x9b6f4c
  :brick     => 0xb4553a
  :flagstone => 0x9fa89e
  :mosaic    => 0x1f4f78
  :pool      => 0x2fa6a8
}

fn paint_floor(pen: Pen, room: Room, edit dice: Dice) {
  color = hex(tile_color(room.paving))
  fill_area(pen, room.floor, color.mixed(hex(0x20140f), 0.35).css())
  for cell in room.floor.cells() {
    (x, y) = (F64(column_of(cell)), F64(row_of(cell)))
    pen.fill_style = weathered(color, edit dice)
    match room.paving {
      :earth => pen.fill_rect(x, y, 1, 1)
      :brick => for course in [0.05, 0.55] { pen.fill_rect(x + 0.05, y + course, 0.9, 0.4) }
      :flagstone | :pool | :mosaic => pen.fill_rect(x + 0.04, y + 0.04, 0.92, 0.92)
    }
  }

  if room.paving == :mosaic { paint_medallion(pen, room.floor) }
}

fn paint_medallion(pen: Pen, floor: Area) {
  (x, y) = floor.middle()
  radius = F64(min(floor.width, floor.height)) / 2.0 - 0.5
  fill_disc(pen, x, y, radius, "#e9dcc0")
  fill_disc(pen, x, y, radius - 0.2, "#a8432f")
  star = List.filled_by(16, i => {
    reach = if i % 2 == 0 { radius - 0.25 } else { radius * 0.45 }
    (x + reach * (F64(i) * tau / 16.0).cos(), y + reach * (F64(i) * tau / 16.0).sin())
  })

  fill_polygon(pen, star, "#e8b84a")
}

fn paint_walls(pen: Pen, dig: Dig, edit dice: Dice) {
  walls = dig.walls()
  pen.fill_style = "rgb(30 15 15 / 0.45)"
  for cell in walls {
    pen.fill_rect(F64(column_of(cell)) + 0.3, F64(row_of(cell)) + 0.2, 1, 1)
  }

  for cell in walls {
    pen.fill_style = weathered(hex(0xf4ecdc), edit dice)
    pen.fill_rect(column_of(cell), row_of(cell), 1, 1)
  }
}
