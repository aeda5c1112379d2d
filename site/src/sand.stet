// Sand, in whole slabs, with a count of each slab that has crossed the map's border.
import ./grid { Cell, cell_count }

pub type Sand {
  pub readonly depths: List<u8>,
  pub readonly at_start: Int,
  pub readonly blown_in: Int = 0,
  pub readonly blown_out: Int = 0,
}
  claim @depths.size == cell_count
  claim 0 <= @at_start <= 255 * cell_count and @blown_in >= 0 and @blown_out >= 0
  // Every slab is on the map, or was counted as it left.
  claim slabs_in(@depths) + @blown_out == @at_start + @blown_in

fn slabs_in(depths: [u8]) -> Int { depths.sum(depth => Int(depth)) }

pub fn Sand.new(take depths: List<u8>) -> Sand {
  require depths.size == cell_count
  claim result.depths == depths and result.blown_in == 0 and result.blown_out == 0

  Sand { at_start: slabs_in(depths), depths }
}

pub fn Sand.on_map(self) -> Int {
  claim result == @depths.sum(depth => Int(depth))
  claim result == @at_start + @blown_in - @blown_out

  slabs_in(@depths)
}

// Moves one slab, which leaves the map if it has nowhere to land.
pub fn Sand.move(edit self, from: Cell, to: Cell?) {
  proved require @depths[from] > 0 and @has_room_at(to)
  claim every cell: Cell {
    Int(@depths[cell]) == old @depths[cell] - count_if(cell == from) + count_if(to == cell)
  }

  claim @blown_out == old @blown_out + count_if(to is none)
  claim @blown_in == old @blown_in and @at_start == old @at_start

  @depths[from] -= 1
  if to is some(landing) { @depths[landing] += 1 } else { @blown_out += 1 }
}

// Brings in one slab from beyond the border. If it has nowhere to land, it's counted out again.
pub fn Sand.bring_in(edit self, to: Cell?) {
  proved require @has_room_at(to)
  claim every cell: Cell {
    Int(@depths[cell]) == old @depths[cell] + count_if(to == cell)
  }

  claim @blown_out == old @blown_out + count_if(to is none)
  claim @blown_in == old @blown_in + 1 and @at_start == old @at_start

  @blown_in += 1
  if to is some(landing) { @depths[landing] += 1 } else { @blown_out += 1 }
}

// A depth has to fit in its byte.
pub spec fn Sand.has_room_at(self, landing: Cell?) -> Bool {
  if landing is some(cell) { @depths[cell] < 255 } else { true }
}

spec fn count_if(condition: Bool) -> Int {
  if condition { 1 } else { 0 }
}
