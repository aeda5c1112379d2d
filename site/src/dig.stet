// A dig is one buried city, with its winds and the expedition's camp.
import math { tau }
import ./dice { Dice }
import ./fence { Fence, deepest_footing }
import ./grid { Area, Cell, Heading, cell_at, cell_count, column_of, row_of }
import ./weather { Climate }

pub type Paving = earth | brick | flagstone | mosaic | pool

// A wall one cell thick runs round the floor, with a doorway on one side. The walls are worn down
// too low to shelter anything. `find` is what the expedition learns when it discovers the room.
pub data Room { name: Text, floor: Area, door: Heading, paving: Paving, find: Text }

pub data Dig {
  id: Text,
  title: Text,
  brief: Text,
  climate: Climate,
  city: Area,
  rooms: List<Room>,
  // A floor has to stay bare for this many days in a row.
  days_required: Size,
  camp: Area,
  // The meters of fence that the expedition has.
  cartload: Size,
  // A modest plan for a player who's stuck.
  foremans_fences: List<Fence>,
  // How many rooms earn one, two and three stars.
  targets: [Size; 3],
} where 0 < targets[0] < targets[1] < targets[2] <= rooms.size

// Neighboring rooms share a wall, whose cells are listed once.
pub fn Dig.walls(self) -> List<Cell> {
  @city.cells().filter(cell => {
    @rooms.any(room => room.floor.grown().has(cell) and not room.floor.has(cell))
      and not @rooms.any(room => room.doorway() == cell)
  })
}

fn Room.doorway(self) -> Cell {
  cell_at(
    place_in_wall(@floor.x, @floor.width, @door.dx),
    place_in_wall(@floor.y, @floor.height, @door.dy),
  )
}

fn place_in_wall(start: Int, size: Int, side: Int) -> Int {
  if side < 0 { start - 1 } else if side > 0 { start + size } else { start + size / 2 }
}

const thinnest_cover = 2.8
const dune_height = 3.0
const dune_spacing = 21.0

// The sand that the expedition finds is a sheet with low dunes on it, which face the spring wind.
pub fn Dig.first_depths(self) -> List<u8> {
  claim result.size == cell_count

  // No ground starts bare, and a spring fence has its full height anywhere.
  claim every depth in result { 1 <= depth <= deepest_footing }

  heading = @climate.prevailing(:spring).heading
  angle = F64(Int(heading)) * tau / 8.0
  List.filled_by(cell_count, cell => {
    (x, y) = (F64(column_of(cell)), F64(row_of(cell)))
    along = x * angle.cos() + y * angle.sin()
    across = y * angle.cos() - x * angle.sin()
    var dice = Dice(@climate.seed, -1 - cell)
    depth = thinnest_cover + dune_height * dune_shape(along, across) + dice.fraction()
    u8(depth.to_int_clamped(1, deepest_footing))
  })
}

// Rises gently from 0 to a winding crest of at most 1, and then drops steeply.
fn dune_shape(along: F64, across: F64) -> F64 {
  winding = 4.0 * (across / 7.0).sin() + 2.5 * (across / 3.7 + along / 13.0).sin()
  dunes = (along + winding) / dune_spacing
  phase = dunes - dunes.floor()
  rise = if phase < 0.8 { phase / 0.8 } else { (1.0 - phase) / 0.2 }
  rise * (0.75 + 0.25 * (along / 11.0 + across / 6.0).sin())
}
