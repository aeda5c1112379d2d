import ../fence { Fence, between }
import ../findings { score, stars }
import ../plan { Plan }
import ../year { Year }

// A search found these. They show that the last star can be had.
fn winning_fences(dig: Dig) -> List<Fence> {
  match dig.id {
    "inn" => [between(60, 0, 37, 5), between(17, 3, 18, 24)]
    "potters" => [between(31, 1, 22, 20), between(20, 31, 17, 40)]
    else => [
      between(30, 0, 26, 13),
      between(7, 1, 4, 10),
      between(39, 43, 52, 59),
      between(16, 8, 18, 37),
      between(79, 17, 79, 21),
    ]
  }
}

fn stars_for(dig: Dig, fences: [Fence]) -> Int {
  // These are fences that a player could draw.
  expect fences.all(fence => fence == fence.in_order())
  expect Plan(dig.cartload, dig.camp, fences: fences).fences == fences
  year = Year.run(dig, fences)
  expect not year.is_camp_buried
  stars(dig, score(year))
}

test "doing nothing earns no star, the foreman earns one, and three can be won" {
  set_time_limit(120s)
  dig = digs[each(0..digs.size)]
  expect stars_for(dig, []) == 0
  expect stars_for(dig, dig.foremans_fences) == 1
  expect stars_for(dig, winning_fences(dig)) == 3
}

test "rooms lie inside their city, clear of each other, and the camp lies outside it" {
  dig = digs[each(0..digs.size)]
  expect not dig.camp.cells().any(cell => dig.city.has(cell))
  for room in dig.rooms {
    for cell in room.floor.grown().cells() {
      expect dig.city.has(cell)
      expect dig.rooms.all(other => other == room or not other.floor.has(cell))
    }
  }
}
