import ../fence { Fence, between }
import ../findings { score, stars }
import ../plan { Plan }
import ../year { Year }

// A search found these. They show that the last star can be had.
fn winning_fences(dig: Dig) -> List<Fence> {
  match dig.id {
    "inn" => [between(60, 0, 37, 5), between(17, 3, 18, 24)]
    "potters" => [between(31, 1, 22, 20), between(20, 31, 17, 40)]
    else => [
      between(30, 0, 26, 13),
      between(7, 1, 4, 10),
      between(39, 43, 52, 59),
      between(16, 8, 18, 37),
      between(79, 17, 79, 21),
    ]
  }
}

fn stars_for(dig: Dig, fences: [Fence]) -> Int {
  // These are fences that a player could draw.
  expect fences.all(fence => fence == fence.in_order())
  expect Plan(dig.cartload, dig.camp, fences: fences).fences == fences
  year = Year.run(dig, fences)
  expect not year.is_camp_buried
  stars(dig, score(year))
}

test "doing nothing earns no star, the foreman earns one, and three can be won" {
  set_time_limit(120s)
  dig = digs[each(0..digs.size)]
  expect stars_for(dig, []) == 0
  expect stars_for(dig, dig.foremans_fences) == 1
  expect stars_for(dig, winning_fences(dig)) == 3
}

test "rooms lie inside their city, clear of each other, and the camp lies outside it" {
  dig = digs[each(0..digs.size)]
  expect not dig.camp.cells().any(cell => dig.city.has(cell))
  for room in dig.rooms {
    for cell in room.floor.grown().cells() {
      expect dig.city.has(cell)
      expect dig.rooms.all(other => other == room or not other.floor.has(cell))
    }
  }
}

test "each dig asks for its own bare days, and has its own reed and targets" {
  expect digs.map(dig => dig.id) == ["inn", "potters", "temple"]
  expect digs.map(dig => dig.days_required) == [7, 10, 14]
  expect digs.map(dig => dig.cartload) == [50, 45, 80]
  expect digs.map(dig => dig.targets) == [[3, 6, 10], [5, 9, 12], [4, 8, 12]]
}

// The days are written out, and not read from the dig, so that a change to a dig's is noticed.
test "each room is found on the evening that ends its first 7, 10 or 14 bare days" {
  set_time_limit(120s)
  (dig, days) = each((inn, 7), (potters, 10), (temple, 14))
  year = Year.run(dig, winning_fences(dig))
  for i, room in dig.rooms {
    // Each evening is one letter. Whole days lie between evenings, so it takes one evening more.
    diary = year.evenings.map(desert => {
      if room.floor.cells().all(cell => desert.depth(cell) == 0) { "." } else { "s" }
    })

    spell_starts = diary.join("").bytes.find_bytes(".".repeat(days + 1))
    expect year.discoveries[i] == spell_starts.map(start => start + days)
  }
}
