// The dig that's open, and the player's records for all of them.
import storage
import ./dig { Dig }
import ./digs/all { digs }
import ./fence { Fence }
import ./records { Record, Records }

live saved = storage.slot("expedition", Records {})

pub var dig = digs.first_where(it => it.id == @saved.value.last_opened) else digs[0]
pub live saved_fences = record_for(@dig.id).fences

pub fn record_for(id: Str) -> Record { @saved.value.for_dig(id) }

pub fn open(chosen: Dig) {
  @dig = chosen
  @saved.change(it => it.last_opened = chosen.id)
}

// Returns false, and saves nothing, if another tab has changed them without this one hearing.
pub fn save_fences(fences: [Fence]) -> Bool {
  (id, seen) = (@dig.id, @saved_fences)
  @saved.change(it => it.keep_fences(id, seen, fences))
}

pub fn save_score(score: Size, fences: [Fence]) {
  id = @dig.id
  @saved.change(it => it.enter_year(id, score, fences))
}
