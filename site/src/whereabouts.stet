// Where the slabs that lay over the city have got to.
import ./dig { Dig }
import ./grid { Cell, cell_count }
import ./sand { Sand }

pub type Place = city | camp | desert

pub data Whereabouts { city: Int, camp: Int, desert: Int, over_border: Int }

pub fn place_of(dig: Dig, cell: Cell) -> Place {
  if dig.city.has(cell) { :city } else if dig.camp.has(cell) { :camp } else { :desert }
}

spec fn slabs_in(depths: [u8], is_counted: fn(Cell) -> Bool) -> Int {
  require depths.size <= cell_count

  range_list(0, depths.size).sum(cell => if is_counted(cell) { Int(depths[cell]) } else { 0 })
}

pub fn Whereabouts.new(dig: Dig, sand: Sand) -> Whereabouts {
  // No slab is missed, and none is counted twice.
  claim result.city + result.camp + result.desert + result.over_border
    == sand.at_start + sand.blown_in

  // Each is counted where it lies.
  claim result.city == slabs_in(sand.depths, cell => dig.city.has(cell))
  claim result.camp == slabs_in(sand.depths, cell => dig.camp.has(cell) and not dig.city.has(cell))
  claim result.over_border == sand.blown_out

  var found = Whereabouts { city: 0, camp: 0, desert: 0, over_border: sand.blown_out }
  for cell, slabs in sand.depths {
    invariant found.city + found.camp + found.desert == sand.depths[..cell].sum(depth => Int(depth))

    match place_of(dig, cell) {
      :city => found.city += slabs
      :camp => found.camp += slabs
      :desert => found.desert += slabs
    }
  }

  found
}
