// The panel while the year is on show: the day's notes for each view, and how the year ended.
import ../expedition
import ../findings
import ../replay
import ../scene
import ./camp_gauge { CampGauge }
import ./finds { Finds }
import ./ledger { Ledger }
import ./rooms { RoomList, Tally }
import ./stars { Stars }

pub view Diary() {
  <header class="date">
    <hgroup>
      <h2>"Day {scene.day}"</h2>
      <p>
        if scene.day == 0 {
          "The fences are up"
        } else {
          {expedition.dig.climate.wind_on(scene.day).description()}
        }
      </p>
    </hgroup>
    <button class="small" class.primary={replay.is_over} on.click={change_fences()}>
      "Change the fences"
    </button>
  </header>
  <div role="status" class="ending">
    if replay.is_over {
      <Verdict is_camp_buried={scene.year.is_camp_buried} score={findings.score(scene.year)}/>
    }
  </div>
  match replay.lens {
    :time_lapse => {
      <CampGauge/>
      <h3><Tally/></h3>
      <RoomList/>
    }
    :plan => <Finds/>
    :sand_map => <Ledger/>
  }
}

fn change_fences() {
  replay.back_to_planning()
  Window.focus("start")
}

view Verdict(is_camp_buried: Bool, score: Size) {
  <div class="verdict" class.lost={is_camp_buried}>
    if is_camp_buried {
      <h3>"The camp is buried"</h3>
      <p>
        "Everyone got out, but the notebooks didn't, so no room counts. Rewind to see where that dune came from."
      </p>
    } else {
      <h3>"The camp saw out the year"<Stars count={findings.stars(expedition.dig, score)}/></h3>
      <p>
        if findings.next_target(expedition.dig, score) is some(target) {
          "You found {score.with_noun("room", "rooms")}. Find {target} for the next star."
        } else {
          "You found {score} rooms, and never lifted a shovel."
        }
      </p>
    }
  </div>
}
