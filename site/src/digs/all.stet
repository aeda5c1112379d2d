// The digs, from the easiest to the hardest.
import ../dig { Dig }
import ./inn { inn }
import ./potters { potters }
import ./temple { temple }

pub const digs: List<Dig> = [inn, potters, temple]
