import ../dig { Dig, Room }
import ../fence { between }
import ../grid { Area }
import ../weather { Climate, Wind }

pub const inn = Dig {
  id: "inn",
  title: "The Last Inn",
  brief: "An inn lies under this sand, and you have no shovels, only a survey and a cart of reed fences. The wind is westerly until autumn. Then it blows from the north, and any dune that you've raised starts walking south.",
  climate: Climate {
    winds: [
      Wind { heading: :east, strength: 56 },
      Wind { heading: :east, strength: 64 },
      Wind { heading: :south, strength: 58 },
      Wind { heading: :south_east, strength: 54 },
    ],
    seed: 1907,
  },
  city: Area { x: 36, y: 17, width: 29, height: 26 },
  rooms,
  days_required: 7,
  camp: Area { x: 27, y: 46, width: 7, height: 6 },
  cartload: 50,
  foremans_fences: [between(24, 14, 24, 30)],
  targets: [3, 6, 10],
}

const rooms: List<Room> = [
  Room {
    name: "Gate lodge",
    floor: Area { x: 37, y: 18, width: 5, height: 5 },
    door: :south,
    paving: :flagstone,
    find: "A key as long as a forearm, still on its hook.",
  },
  Room {
    name: "Camel stalls",
    floor: Area { x: 43, y: 18, width: 7, height: 5 },
    door: :south,
    paving: :earth,
    find: "Eleven tethering rings, and one brass bell.",
  },
  Room {
    name: "Fodder store",
    floor: Area { x: 51, y: 18, width: 5, height: 5 },
    door: :south,
    paving: :earth,
    find: "Date stones by the thousand, and the bones of a fat cat.",
  },
  Room {
    name: "Kitchen",
    floor: Area { x: 57, y: 18, width: 7, height: 5 },
    door: :south,
    paving: :brick,
    find: "An oven with the last loaf left in it.",
  },
  Room {
    name: "Well house",
    floor: Area { x: 46, y: 28, width: 4, height: 4 },
    door: :west,
    paving: :pool,
    find: "Rope has worn grooves a finger deep in the curb.",
  },
  Room {
    name: "Great hall",
    floor: Area { x: 57, y: 26, width: 7, height: 8 },
    door: :west,
    paving: :mosaic,
    find: "The floor is a chart of the stars that led here.",
  },
  Room {
    name: "Toll office",
    floor: Area { x: 37, y: 37, width: 5, height: 5 },
    door: :north,
    paving: :brick,
    find: "Two sets of weights. One of them is honest.",
  },
  Room {
    name: "Guest chamber",
    floor: Area { x: 43, y: 37, width: 6, height: 5 },
    door: :north,
    paving: :flagstone,
    find: "A complaint about fleas, scratched in three alphabets.",
  },
  Room {
    name: "Bath",
    floor: Area { x: 50, y: 37, width: 6, height: 5 },
    door: :north,
    paving: :pool,
    find: "Blue tiles, and an earring in the drain.",
  },
  Room {
    name: "Strongroom",
    floor: Area { x: 57, y: 37, width: 7, height: 5 },
    door: :north,
    paving: :mosaic,
    find: "It was locked from the inside, and is empty.",
  },
]
