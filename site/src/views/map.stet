// The map, with the layers that suit what the player is doing.
import browser
import ../expedition
import ../planning
import ../replay
import ./breeze { Breeze }
import ./fencing { Fencing }
import ./layers { Dunes, Ground, Marks, SandMap, SitePlan, repaint_when_restored }
import ./pin { Pin }

// A room's name shows on the map for this many days after it's discovered.
const days_in_the_news = 20

pub view DesertMap() {
  is_windy = replay.lens == :time_lapse and (replay.year is none or replay.is_playing)

  // Only the fencing layer stays while there's no desert to show, so that it keeps the focus.
  is_blank = replay.year is none and planning.eve is none

  <div
    class="map"
    class.blank={is_blank}
    class.in-year={replay.year is not none}
    class.faded={replay.lens == :sand_map}
    on.mount={repaint_when_restored(element)}
  >
    <Ground/>
    if replay.lens == :plan { <SitePlan/> } else { <Dunes/> }
    if is_windy { <Breeze wind={replay.prevailing_wind}/> }
    <Marks/>
    if replay.lens == :sand_map { <SandMap/> }
    <Labels/>
    <div class="scale" aria-hidden="true"><span>"10 m"</span>"↑ N"</div>
    if replay.year is none { <div class="eve">"Evening of day {replay.day_shown}"</div> }
    if replay.is_planning { <Fencing/> }
  </div>
}

view Labels() {
  (camp_x, _) = expedition.dig.camp.middle()

  <Pin
    at={(camp_x, F64(expedition.dig.camp.y + expedition.dig.camp.height) + 1.1)}
    class="camp-label"
  >
    "Camp"
  </Pin>
  for i, progress in replay.progress key i {
    room = expedition.dig.rooms[i]
    corner = (F64(room.floor.x), F64(room.floor.y))
    <Pin
      at={if replay.year is none { room.floor.middle() } else { corner }}
      class="room-number"
      class.discovered={progress is :discovered(_)}
    >
      "{i + 1}"
    </Pin>
    if replay.year is not none
        and progress is :discovered(day)
        and replay.day < day + days_in_the_news {
      <Pin at={room.floor.middle()} class="news">{room.name}</Pin>
    }
  }
}
