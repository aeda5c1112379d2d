// What the browser keeps between visits.
import json { Json }
import ./fence { Fence }

pub data Record { fences: List<Fence> = [], best_score: Size = 0, best_fences: List<Fence> = [] }
pub Record is Json

// Digs are known by their ids.
pub data Records { last_opened: Text = "", digs: Map<Text, Record> = Map() }
pub Records is Json

pub fn Records.for_dig(self, id: Str) -> Record { @digs.get(id) else Record {} }

pub fn Record.enter(edit self, score: Size, fences: [Fence]) {
  claim @best_score == max(old @best_score, score)
  claim @best_fences == if score > old @best_score { fences } else { old @best_fences }

  if score > @best_score {
    @best_score = score
    @best_fences = fences
  }
}
