import ../dig { Dig, Room }
import ../fence { between }
import ../grid { Area }
import ../weather { Climate, Wind }

pub const potters = Dig {
  id: "potters",
  title: "Potters' Cross",
  brief: "Four blocks of workshops round a crossroads. The wind swings from west to north and back, so no one fence faces it all year.",
  climate: Climate {
    winds: [
      Wind { heading: :east, strength: 54 },
      Wind { heading: :south, strength: 58 },
      Wind { heading: :south_east, strength: 62 },
      Wind { heading: :east, strength: 40 },
    ],
    seed: 1922,
  },
  city: Area { x: 33, y: 22, width: 35, height: 27 },
  rooms,
  days_required: 10,
  camp: Area { x: 66, y: 13, width: 7, height: 6 },
  cartload: 45,
  foremans_fences: [between(20, 30, 20, 44)],
  targets: [5, 9, 12],
}

const rooms: List<Room> = [
  Room {
    name: "Clay pit",
    floor: Area { x: 34, y: 23, width: 5, height: 4 },
    door: :west,
    paving: :earth,
    find: "A child's footprints cross the clay and don't come back.",
  },
  Room {
    name: "Wheel room",
    floor: Area { x: 40, y: 23, width: 7, height: 4 },
    door: :north,
    paving: :flagstone,
    find: "The wheel still turns, if you push it.",
  },
  Room {
    name: "Drying shed",
    floor: Area { x: 34, y: 28, width: 6, height: 5 },
    door: :south,
    paving: :earth,
    find: "Four hundred bowls, waiting for the kiln.",
  },
  Room {
    name: "Master's house",
    floor: Area { x: 41, y: 28, width: 6, height: 5 },
    door: :east,
    paving: :mosaic,
    find: "A floor made wholly of his apprentices' mistakes.",
  },
  Room {
    name: "Great kiln",
    floor: Area { x: 53, y: 23, width: 6, height: 4 },
    door: :west,
    paving: :brick,
    find: "Its walls have run to green glass.",
  },
  Room {
    name: "Glaze store",
    floor: Area { x: 53, y: 28, width: 6, height: 5 },
    door: :south,
    paving: :flagstone,
    find: "A blue that nobody has mixed since.",
  },
  Room {
    name: "Cistern",
    floor: Area { x: 60, y: 26, width: 7, height: 7 },
    door: :south,
    paving: :pool,
    find: "Each dry year has left its ring, and the last are close together.",
  },
  Room {
    name: "Tavern",
    floor: Area { x: 34, y: 39, width: 7, height: 5 },
    door: :north,
    paving: :brick,
    find: "A slate of debts, all owed by the same man.",
  },
  Room {
    name: "Lamp shop",
    floor: Area { x: 42, y: 39, width: 5, height: 4 },
    door: :north,
    paving: :flagstone,
    find: "Every lamp is shaped like a hedgehog.",
  },
  Room {
    name: "Shrine",
    floor: Area { x: 42, y: 44, width: 5, height: 4 },
    door: :east,
    paving: :mosaic,
    find: "A small clay god with a thumbprint for a face.",
  },
  Room {
    name: "Market hall",
    floor: Area { x: 53, y: 39, width: 8, height: 6 },
    door: :west,
    paving: :flagstone,
    find: "A board game, cut in the floor behind a pillar.",
  },
  Room {
    name: "Counting room",
    floor: Area { x: 62, y: 39, width: 5, height: 5 },
    door: :north,
    paving: :brick,
    find: "The last tablet says: sand in the street again.",
  },
]
