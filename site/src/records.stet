// What the browser keeps between visits.
import json { Json }
import ./fence { Fence }

pub data Record { fences: List<Fence> = [], best_score: Size = 0, best_fences: List<Fence> = [] }
pub Record is Json

// Digs are known by their ids.
pub data Records { last_opened: Text = "", digs: Map<Text, Record> = Map() }
pub Records is Json

pub fn Records.for_dig(self, id: Str) -> Record { @digs.get(id) else Record {} }

// Keeping one dig's fences changes neither its best year nor any other dig's record. It only
// replaces fences that the player has seen, and returns false if others have been saved since.
pub fn Records.keep_fences(edit self, id: Str, seen: [Fence], fences: [Fence]) -> Bool {
  spec was = old @for_dig(id)
  claim result == (was.fences == seen)
  claim @for_dig(id).fences == if result { fences } else { was.fences }
  claim @for_dig(id).best_score == was.best_score and @for_dig(id).best_fences == was.best_fences
  claim every other: Text { other == id or @digs.get(other) == (old @digs).get(other) }

  if @for_dig(id).fences != seen { return false }
  @digs.get_or_insert(id, Record {}).fences = fences
  true
}

// A year counts for its own dig alone, and only replaces a worse one.
pub fn Records.enter_year(edit self, id: Str, score: Size, fences: [Fence]) {
  spec was = old @for_dig(id)
  claim @for_dig(id).best_score == max(was.best_score, score)
  claim @for_dig(id).best_fences == if score > was.best_score { fences } else { was.best_fences }
  claim @for_dig(id).fences == was.fences
  claim every other: Text { other == id or @digs.get(other) == (old @digs).get(other) }

  edit record = @digs.get_or_insert(id, Record {})
  if score > record.best_score {
    record.best_score = score
    record.best_fences = fences
  }
}
