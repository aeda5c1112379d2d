// The notes that go with the plan of everything glimpsed.
import ../expedition
import ../findings { percent_glimpsed }
import ../paint/site_plan { Wash }
import ../scene

pub view Finds() {
  live percent = percent_glimpsed(expedition.dig, scene.year, scene.day)

  <h3>"{@percent}% of the city glimpsed"</h3>
  <ul class="legend">
    for wash in Wash.all {
      color = wash.color
      <li style.--swatch="rgb({color.red} {color.green} {color.blue})">{wash.title}</li>
    }
  </ul>
  if scene.rooms_found == 0 {
    <p class="muted">"No room has been discovered, so there are no finds to list."</p>
  }
  <ol class="rooms finds" tabindex="0" aria-label="Finds">
    for i, progress in scene.progress key i {
      if progress is not :discovered(_) { continue }
      room = expedition.dig.rooms[i]
      <li class="discovered">
        <span class="number">"{i + 1}"</span>
        <span>{room.name}</span>
        <p>{room.find}</p>
      </li>
    }
  </ol>
}
