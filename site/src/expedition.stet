// The dig that's open.
import ./desert { Desert }
import ./digs/inn { inn }

pub var dig = inn
pub live first_desert = Desert(@dig.first_depths(), @dig.city)
