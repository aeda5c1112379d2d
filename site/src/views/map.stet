// The map is a stack of canvases, so that each is repainted only when what it shows has changed.
import browser
import ../expedition
import ../fence { tops_of }
import ../paint/dunes
import ../paint/field { picture_height, picture_width }
import ../paint/marks
import ../paint/pen { fresh_pen }
import ../paint/ruins
import ../paint/sand_map
import ../paint/site_plan
import ../planning
import ../replay
import ./fencing { Fencing }
import ./pin { Pin }

// The relief is averaged with this many earlier days.
const steadying_days = 3

// A room's name shows on the map for this many days after it's discovered.
const days_in_the_news = 20

var texture = dunes.Texture()

pub view DesertMap() {
  <div class="map" class.faded={replay.lens == :sand_map}>
    <Ground/>
    if replay.lens == :plan { <SitePlan/> } else { <Dunes/> }
    <Marks/>
    if replay.lens == :sand_map { <SandMap/> }
    <Labels/>
    if replay.is_planning { <Fencing/> }
  </div>
}

view Ground() {
  task paint {
    restart on expedition.dig.id

    await next_draw()
    ruins.paint(fresh_pen(document.element("canvas#ground")) else return, expedition.dig)
  }

  <canvas id="ground" width="1920" height="1200" aria-hidden="true"></canvas>
}

view Dunes() {
  task paint {
    restart on expedition.dig.id, replay.day

    await next_draw()
    pen = fresh_pen(document.element("canvas#dunes")) else return
    pixels = dunes.picture(replay.evenings(steadying_days), @texture)
    pen.put_image_data(ImageData(Uint8ClampedArray(pixels), picture_width, picture_height), 0, 0)
  }

  <canvas id="dunes" width={picture_width} height={picture_height} aria-hidden="true"></canvas>
}

view SitePlan() {
  task paint {
    restart on replay.day

    await next_draw()
    pen = fresh_pen(document.element("canvas#site-plan")) else return
    if replay.year is some(year) { site_plan.paint(pen, expedition.dig, year, replay.day) }
  }

  <canvas id="site-plan" width="1920" height="1200" aria-hidden="true"></canvas>
}

view SandMap() {
  task paint {
    restart on replay.day

    await next_draw()
    pen = fresh_pen(document.element("canvas#sand-map")) else return
    sand_map.paint(pen, expedition.dig, replay.evening().city_sand)
  }

  <canvas id="sand-map" width="1920" height="1200" aria-hidden="true"></canvas>
}

view Marks() {
  task paint {
    restart on expedition.dig.id, planning.fences, replay.day, replay.is_planning

    await next_draw()
    pen = fresh_pen(document.element("canvas#marks")) else return
    desert = replay.evening()
    survey_color = if replay.year is none { "rgb(70 35 20 / 0.85)" } else { "rgb(70 35 20 / 0.3)" }
    marks.paint_survey(pen, expedition.dig.rooms.map(room => room.floor), survey_color)
    marks.paint_camp(pen, expedition.dig.camp, desert)
    tops = tops_of(planning.fences, expedition.first_desert.depths())
    for fence in planning.fences {
      color = if fence.crosses(expedition.dig.camp) { "#c22f22" } else { "#3d2a14" }
      marks.paint_fence(pen, fence, tops, desert, color)
      if replay.is_planning { marks.paint_handles(pen, fence, color) }
    }
  }

  <canvas id="marks" width="1920" height="1200" aria-hidden="true"></canvas>
}

view Labels() {
  (camp_x, _) = expedition.dig.camp.middle()

  <Pin
    at={(camp_x, F64(expedition.dig.camp.y + expedition.dig.camp.height) + 1.1)}
    class="camp-label"
  >
    "Camp"
  </Pin>
  for i, progress in replay.progress key i {
    room = expedition.dig.rooms[i]
    corner = (F64(room.floor.x) + 0.7, F64(room.floor.y) + 0.7)
    <Pin
      at={if replay.year is none { room.floor.middle() } else { corner }}
      class="room-number"
      class.discovered={progress is :discovered(_)}
    >
      "{i + 1}"
    </Pin>
    if progress is :discovered(day) and replay.day < day + days_in_the_news {
      <Pin at={room.floor.middle()} class="news">{room.name}</Pin>
    }
  }
}
