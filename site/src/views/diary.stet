// How the rooms and the camp stand on the day that's on show, and how the year ended.
import icons { Icon }
import ../expedition
import ../findings { Progress }
import ../scene
import ../year { Year, burial_depth, slabs_on }

// The camp's gauge turns red from this depth, in tenths of a slab.
const alarming_depth = 75

pub view CampGauge() {
  // It's rounded down, so that it only reads as full once the camp is buried.
  live tenths = 10 * slabs_on(scene.evening(), expedition.dig.camp) / expedition.dig.camp.size()

  <label class="gauge" class.alarming={@tenths >= alarming_depth}>
    <span>"Sand in the camp"</span>
    <b class="camp-depth">"{@tenths / 10}.{@tenths % 10} of {burial_depth} slabs"</b>
    <progress max={10 * burial_depth} value={@tenths}></progress>
  </label>
}

pub view Rooms() {
  <h3><Tally/></h3>
  <RoomList/>
}

// The list is folded away to leave room for the fences. The map marks the rooms that are found.
pub view RoomsSoFar() {
  // Chromium's Tab skips a <details> that's itself an item of a phone's `reading-flow`.
  <div class="so-far">
    <details>
      <summary><Tally/></summary>
      <RoomList/>
    </details>
  </div>
}

view Tally() {
  "{scene.rooms_found} of {expedition.dig.rooms.size} rooms discovered"
}

view RoomList() {
  <ol class="rooms">
    for i, progress in scene.progress key i {
      <li class.discovered={progress is :discovered(_)} class.bare={progress is :bare(_)}>
        <span class="number">"{i + 1}"</span>
        <span>
          if progress is :discovered(_) { {expedition.dig.rooms[i].name} } else { "Unknown room" }
        </span>
        <small>{describe(progress, expedition.dig.days_required)}</small>
      </li>
    }
  </ol>
}

fn describe(progress: Progress, days_required: Size) -> Text {
  match progress {
    :unseen => "buried"
    :glimpsed => "glimpsed"
    :bare(days) => "bare for {days} of {days_required} days"
    :discovered(day) => "found on day {day}"
  }
}

pub view Verdict(is_camp_buried: Bool, score: Size) {
  <div class="verdict" class.lost={is_camp_buried}>
    if is_camp_buried {
      <h3>"The camp is buried"</h3>
      <p>
        "Everyone got out, but the notebooks didn't, so no room counts. Rewind to see where that dune came from."
      </p>
    } else {
      <h3>"The camp saw out the year"<Stars count={findings.stars(expedition.dig, score)}/></h3>
      <p>
        if findings.next_target(expedition.dig, score) is some(target) {
          "You found {score.with_noun("room", "rooms")}. Find {target} for the next star."
        } else {
          "You found {score} rooms, and never lifted a shovel."
        }
      </p>
    }
  </div>
}

pub view Stars(count: Size) {
  <span class="stars" role="img" aria-label="{count} of 3 stars">
    for star in 0..3 {
      <span class.earned={star < count}><Icon name={icons.star}/></span>
    }
  </span>
}
