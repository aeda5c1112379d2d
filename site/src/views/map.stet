// The map, with the layers that suit what the player is doing.
import ../expedition
import ../replay
import ../scene
import ./breeze { Breeze }
import ./fencing { Fencing }
import ./layers { Dunes, Ground, Marks, SandMap, SitePlan }
import ./pin { Pin }

// A room's name shows on the map for this many days after it's discovered.
const days_in_the_news = 20

pub view DesertMap() {
  is_watching = replay.phase == :watching
  is_windy = replay.lens == :time_lapse and (replay.is_playing or not is_watching)

  <div
    class="map"
    class.blank={scene.is_blank}
    class.in-year={is_watching}
    class.faded={replay.lens == :sand_map}
  >
    <Ground/>
    if replay.lens == :plan { <SitePlan/> } else { <Dunes/> }
    if is_windy { <Breeze wind={scene.prevailing_wind}/> }
    <Marks/>
    if replay.lens == :sand_map { <SandMap/> }
    <Labels is_watching={is_watching}/>
    <div class="scale" aria-hidden="true"><span>"10 m"</span>"↑ N"</div>
    if not is_watching { <div class="eve">"Evening of day {scene.day}"</div> }

    // This stays while the map is blank, so that it keeps the focus.
    if replay.phase == :planning { <Fencing/> }
  </div>
}

view Labels(is_watching: Bool) {
  (camp_x, _) = expedition.dig.camp.middle()

  <Pin
    at={(camp_x, F64(expedition.dig.camp.y + expedition.dig.camp.height) + 1.1)}
    class="camp-label"
  >
    "Camp"
  </Pin>
  for i, progress in scene.progress key i {
    room = expedition.dig.rooms[i]
    corner = (F64(room.floor.x), F64(room.floor.y))
    <Pin
      at={if is_watching { corner } else { room.floor.middle() }}
      class="room-number"
      class.discovered={progress is :discovered(_)}
    >
      "{i + 1}"
    </Pin>
    if is_watching and progress is :discovered(day) and scene.day < day + days_in_the_news {
      <Pin at={room.floor.middle()} class="news">{room.name}</Pin>
    }
  }
}
