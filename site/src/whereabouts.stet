// Where the slabs that lay over the city have got to.
import ./dig { Dig }
import ./grid { Cell }
import ./sand { Sand }

pub type Place = city | camp | desert

pub data Whereabouts { city: Int, camp: Int, desert: Int, over_border: Int }

pub fn place_of(dig: Dig, cell: Cell) -> Place {
  if dig.city.has(cell) { :city } else if dig.camp.has(cell) { :camp } else { :desert }
}

pub fn Whereabouts.new(dig: Dig, sand: Sand) -> Whereabouts {
  // No slab is missed, and none is counted twice.
  claim result.city + result.camp + result.desert + result.over_border
    == sand.at_start + sand.blown_in

  var found = Whereabouts { city: 0, camp: 0, desert: 0, over_border: sand.blown_out }
  for cell, slabs in sand.depths {
    invariant found.city + found.camp + found.desert == sand.depths[..cell].sum(depth => Int(depth))

    match place_of(dig, cell) {
      :city => found.city += slabs
      :camp => found.camp += slabs
      :desert => found.desert += slabs
    }
  }

  found
}
