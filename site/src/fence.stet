// One straight reed fence, and the seasons when it stands.
import json { Json }
import ./desert { Desert }
import ./grid { Area, Cell, Spot, cell_at, cell_count, column_of, row_of }
import ./weather { Season }

// A fence stands this many slabs above the sand that it's planted in.
pub const fence_height = 12

// A fence's top has to fit in a byte, so it's no higher for being planted in deeper sand than this.
pub const deepest_footing = 255 - fence_height

// It stands all year unless it says otherwise, as do those that were saved without seasons.
pub data Fence {
  from: Spot,
  to: Spot,
  first_season: Season = :spring,
  last_season: Season = :winter,
} where Int(first_season) <= Int(last_season)

pub Fence is Json

pub fn Fence.stands_in(self, season: Season) -> Bool {
  Int(@first_season) <= Int(season) <= Int(@last_season)
}

pub fn Fence.during(self, first_season: Season, last_season: Season) -> Fence {
  Fence { ..self, first_season, last_season }
}

pub fn standing_in(fences: [Fence], season: Season) -> List<Fence> {
  fences.filter(fence => fence.stands_in(season))
}

// What's left of the fence if it's taken down from this season on.
pub fn Fence.part_before(self, season: Season) -> Fence? {
  claim every other: Season {
    (result is some(part) and part.stands_in(other))
      == (@stands_in(other) and Int(other) < Int(season))
  }

  claim if result is some(part) { part == Fence { ..self, last_season: part.last_season } }

  if not @first_season.is_before(season) { return none }
  if @stands_in(season) { @during(@first_season, season.previous()) } else { self }
}

// What's left of the fences if they're all taken down from this season on.
pub fn parts_before(fences: [Fence], season: Season) -> List<Fence> {
  fences.filter_map(fence => fence.part_before(season))
}

// Clearing from one season on leaves nothing standing then, and the earlier seasons as they were.
pub proof fn clearing_keeps_the_past(fences: [Fence], season: Season) {
  spec cleared = parts_before(fences, season)
  claim every fence in cleared { Int(fence.last_season) < Int(season) }
  claim parts_before(cleared, season) == cleared

  if fences.size > 0 { clearing_keeps_the_past(fences[..fences.size - 1], season) }
}

// The meters of reed that it takes, which is its length rounded up.
pub fn Fence.length(self) -> Size {
  spec squared = (@to.x - @from.x) * (@to.x - @from.x) + (@to.y - @from.y) * (@to.y - @from.y)
  claim result * result >= squared
  claim result == 0 or (result - 1) * (result - 1) < squared
  claim result <= 112  // That's from one corner of the map to the other.

  var meters = 0
  while meters * meters < @length_squared() { meters += 1 }

  meters
}

fn Fence.length_squared(self) -> Int {
  (@to.x - @from.x) * (@to.x - @from.x) + (@to.y - @from.y) * (@to.y - @from.y)
}

// Each cell shares a side with the one before it, so a slanting wind finds no gap between corners.
pub fn Fence.cells(self) -> List<Cell> {
  // They run from one end to the other, by a shortest way that leaves no gap.
  claim result.size == steps_apart(@from.cell(), @to.cell()) + 1
  claim result[0] == @from.cell() and result[result.size - 1] == @to.cell()
  claim every i in 1..result.size { steps_apart(result[i - 1], result[i]) == 1 }

  (across, down) = ((@to.x - @from.x).abs(), (@to.y - @from.y).abs())
  var x = @from.x, y = @from.y, cells: List<Cell> = [@from.cell()]
  for step in 0..across + down {
    invariant min(@from.x, @to.x) <= x <= max(@from.x, @to.x)
    invariant min(@from.y, @to.y) <= y <= max(@from.y, @to.y)
    invariant (x - @from.x).abs() + (y - @from.y).abs() == step
    invariant cells.size == step + 1 and cells[step] == cell_at(x, y)

    lags_across = (2 * (x - @from.x).abs() + 1) * down < (2 * (y - @from.y).abs() + 1) * across
    prove if lags_across { x != @to.x } else { y != @to.y }
    if lags_across { x += (@to.x - x).clamp(-1, 1) } else { y += (@to.y - y).clamp(-1, 1) }
    cells.push(cell_at(x, y))
  }

  cells
}

spec fn steps_apart(a: Cell, b: Cell) -> Int {
  (column_of(a) - column_of(b)).abs() + (row_of(a) - row_of(b)).abs()
}

// A slanting fence's cells depend a little on which end is first, so this puts its ends in a
// standard order.
pub fn Fence.in_order(self) -> Fence {
  if @from.cell() <= @to.cell() { self } else { @reversed() }
}

pub fn Fence.reversed(self) -> Fence { Fence { ..self, from: @to, to: @from } }

pub fn Fence.has_same_ends(self, other: Fence) -> Bool {
  (@from, @to) == (other.from, other.to) or (@from, @to) == (other.to, other.from)
}

// The point that's this share of the way from one end to the other.
pub fn Fence.point_at(self, share: F64) -> (F64, F64) {
  (x, y) = @from.middle()
  (x + share * F64(@to.x - @from.x), y + share * F64(@to.y - @from.y))
}

pub fn Fence.crosses(self, area: Area) -> Bool {
  claim result == any cell: Cell { area.has(cell) and @cells().has(cell) }

  @cells().any(cell => area.has(cell))
}

// Pulls the far end in until the fence takes no more than so many meters. It goes back a cell at a
// time, so the length never skips a meter.
pub fn Fence.cut_to(self, meters: Size) -> Fence {
  claim result.length() == min(@length(), meters) and result.from == @from
  claim if @length() <= meters { result == self }
  claim @cells().has(result.to.cell())

  cells = @cells()
  var cut = self, last = cells.size - 1
  while cut.length() > meters {
    invariant 0 <= last < cells.size and cut.from == @from and cut.to == Spot.of_cell(cells[last])
    invariant cut == self or (@length() > meters and cut.length() >= meters)

    spec longer = cut
    last -= 1
    cut.to = Spot.of_cell(cells[last])
    proof one_step_adds_a_meter_at_most(
      cut.to.x - @from.x,
      cut.to.y - @from.y,
      longer.to.x - cut.to.x,
      longer.to.y - cut.to.y,
      cut.length(),
    )
  }

  cut
}

proof fn one_step_adds_a_meter_at_most(x: Int, y: Int, dx: Int, dy: Int, meters: Int) {
  require dx.abs() + dy.abs() == 1 and meters >= 0 and x * x + y * y <= meters * meters
  claim (x + dx) * (x + dx) + (y + dy) * (y + dy) <= (meters + 1) * (meters + 1)

  prove x.abs() <= meters and y.abs() <= meters
}

// Slides the whole fence as far as it can go without leaving the map.
pub fn Fence.shifted(self, dx: Int, dy: Int) -> Fence {
  first = Spot.nearest(@from.x + dx, @from.y + dy)
  to = Spot.nearest(@to.x + first.x - @from.x, @to.y + first.y - @from.y)
  Fence { ..self, from: Spot.nearest(@from.x + to.x - @to.x, @from.y + to.y - @to.y), to }
}

// For each cell, the highest top of the fences that stand on it in this season, or 0 if none does.
// evenings[n] is the desert at the end of day n.
pub fn tops_of(fences: [Fence], season: Season, evenings: [Desert]) -> List<u8> {
  require season.eve() < evenings.size
  claim result.size == cell_count
  claim every cell: Cell { is_highest_top(result[cell], fences, season, evenings, cell) }

  var tops = List.filled(cell_count, u8(0))
  for fence in fences {
    if not fence.stands_in(season) { continue }
    footing = evenings[fence.first_season.eve()]
    for cell in fence.cells() {
      tops[cell] = max(tops[cell], u8(min(footing.depth(cell), deepest_footing) + fence_height))
    }
  }

  tops
}

spec fn is_highest_top(
  top: Int,
  fences: [Fence],
  season: Season,
  evenings: [Desert],
  cell: Cell,
) -> Bool {
  require 90 * Int(season) < evenings.size

  (every fence in fences { top_at(fence, season, evenings, cell) <= top })
    and (top == 0 or any fence in fences { top_at(fence, season, evenings, cell) == top })
}

// While a fence stands, it keeps the top that it had when it went up.
spec fn top_at(fence: Fence, season: Season, evenings: [Desert], cell: Cell) -> Int {
  require 90 * Int(season) < evenings.size

  is_standing = Int(fence.first_season) <= Int(season) <= Int(fence.last_season)
  if not (is_standing and fence.cells().has(cell)) { return 0 }
  min(evenings[90 * Int(fence.first_season)].depth(cell) + 12, 255)
}

// Taking fences down from one season on changes no top in an earlier one.
pub proof fn earlier_tops_stay(fences: [Fence], later: Season, season: Season, evenings: [Desert]) {
  require season.is_before(later) and season.eve() < evenings.size
  claim tops_of(parts_before(fences, later), season, evenings) == tops_of(fences, season, evenings)
}

pub fn between(x1: Int, y1: Int, x2: Int, y2: Int) -> Fence {
  Fence { from: Spot { x: x1, y: y1 }, to: Spot { x: x2, y: y2 } }
}
