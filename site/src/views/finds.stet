// The notes that go with the plan of everything glimpsed.
import ../expedition
import ../findings { percent_glimpsed }
import ../replay

pub view Finds() {
  live percent = if replay.year is some(year) {
    percent_glimpsed(expedition.dig, year, replay.day)
  } else {
    0
  }

  <h3>"{@percent}% of the city glimpsed"</h3>
  <ul class="legend">
    <li class="unseen">"Never bare"</li>
    <li class="ground">"Open ground"</li>
    <li class="wall">"Wall"</li>
    <li class="street">"Street"</li>
    <li class="glimpsed">"Floor glimpsed"</li>
    <li class="found">"Room discovered"</li>
  </ul>
  if replay.rooms_found == 0 {
    <p class="muted">"No room has been discovered, so there are no finds to list."</p>
  }
  <ol class="rooms finds" tabindex="0" aria-label="Finds">
    for i, progress in replay.progress key i {
      if progress is not :discovered(_) { continue }
      room = expedition.dig.rooms[i]
      <li class="discovered">
        <span class="number">"{i + 1}"</span>
        <span>{room.name}</span>
        <p>{room.find}</p>
      </li>
    }
  </ol>
}
