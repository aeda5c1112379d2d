// How the rooms stand on the day that's on show.
import ../expedition
import ../findings { Progress }
import ../scene

pub view Tally() {
  "{scene.rooms_found} of {expedition.dig.rooms.size} rooms discovered"
}

pub view RoomList() {
  <ol class="rooms">
    for i, progress in scene.progress key i {
      <li class.discovered={progress is :discovered(_)} class.bare={progress is :bare(_)}>
        <span class="number">"{i + 1}"</span>
        <span>
          if progress is :discovered(_) { {expedition.dig.rooms[i].name} } else { "Unknown room" }
        </span>
        <small>{describe_progress(progress, expedition.dig.days_required)}</small>
      </li>
    }
  </ol>
}

fn describe_progress(progress: Progress, days_required: Size) -> Text {
  match progress {
    :unseen => "buried"
    :glimpsed => "glimpsed"
    :bare(days) => "bare for {days} of {days_required} days"
    :discovered(day) => "found on day {day}"
  }
}
