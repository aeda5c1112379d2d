import ../dig { Dig, Room }
import ../fence { between }
import ../grid { Area }
import ../weather { Climate, Wind }

pub const temple = Dig {
  id: "temple",
  title: "The Temple of Two Winds",
  brief: "At midyear the wind turns right round. What you dig out in spring comes back in autumn, and so do your dunes.",
  climate: Climate {
    winds: [
      Wind { heading: :east, strength: 62 },
      Wind { heading: :north_east, strength: 50 },
      Wind { heading: :west, strength: 66 },
      Wind { heading: :south_west, strength: 58 },
    ],
    seed: 1933,
  },
  city: Area { x: 28, y: 16, width: 41, height: 27 },
  rooms,
  days_required: 14,
  camp: Area { x: 15, y: 43, width: 7, height: 6 },
  cartload: 80,
  foremans_fences: [between(16, 18, 16, 38)],
  targets: [4, 8, 12],
}

const rooms: List<Room> = [
  Room {
    name: "West gate",
    floor: Area { x: 29, y: 27, width: 4, height: 5 },
    door: :west,
    paving: :flagstone,
    find: "A stone face, with its cheeks puffed out.",
  },
  Room {
    name: "Pilgrims' hall",
    floor: Area { x: 34, y: 19, width: 7, height: 5 },
    door: :south,
    paving: :earth,
    find: "Sandals, left in pairs along the wall.",
  },
  Room {
    name: "Robing room",
    floor: Area { x: 34, y: 35, width: 7, height: 5 },
    door: :north,
    paving: :brick,
    find: "Gold thread, and nothing left that it was sewn to.",
  },
  Room {
    name: "Spring chapel",
    floor: Area { x: 34, y: 26, width: 6, height: 7 },
    door: :east,
    paving: :mosaic,
    find: "Swallows are carved along the walls, all flying east.",
  },
  Room {
    name: "Library",
    floor: Area { x: 42, y: 17, width: 6, height: 5 },
    door: :south,
    paving: :brick,
    find: "Six hundred years of weather, written down daily.",
  },
  Room {
    name: "Flute loft",
    floor: Area { x: 49, y: 17, width: 6, height: 5 },
    door: :south,
    paving: :flagstone,
    find: "Pipes in the wall, which sounded as the sand left them.",
  },
  Room {
    name: "Sanctuary",
    floor: Area { x: 45, y: 26, width: 7, height: 7 },
    door: :south,
    paving: :mosaic,
    find: "There's no idol, only two windows that face each other.",
  },
  Room {
    name: "Purifying pool",
    floor: Area { x: 42, y: 37, width: 6, height: 5 },
    door: :north,
    paving: :pool,
    find: "Coins from cities that nobody has found yet.",
  },
  Room {
    name: "Refectory",
    floor: Area { x: 49, y: 37, width: 6, height: 5 },
    door: :north,
    paving: :earth,
    find: "A lid for every cup and every dish.",
  },
  Room {
    name: "Autumn chapel",
    floor: Area { x: 57, y: 26, width: 6, height: 7 },
    door: :west,
    paving: :mosaic,
    find: "The same swallows, flying home.",
  },
  Room {
    name: "Astronomer's cell",
    floor: Area { x: 56, y: 19, width: 7, height: 5 },
    door: :south,
    paving: :flagstone,
    find: "A bronze vane, with the year's two turnings marked.",
  },
  Room {
    name: "Treasury",
    floor: Area { x: 56, y: 35, width: 7, height: 5 },
    door: :north,
    paving: :brick,
    find: "Sealed jars, each labeled with the name of a breeze.",
  },
  Room {
    name: "East gate",
    floor: Area { x: 64, y: 27, width: 4, height: 5 },
    door: :east,
    paving: :flagstone,
    find: "The rotted stubs of a reed fence. They knew.",
  },
]
