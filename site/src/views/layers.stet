// The map is a stack of canvases, so that each is repainted only when what it shows has changed.
import browser
import ../expedition
import ../paint/dunes
import ../paint/field { picture_height, picture_width }
import ../paint/marks
import ../paint/pen { Pen, fresh_pen }
import ../paint/ruins
import ../paint/sand_map
import ../paint/site_plan
import ../replay
import ../scene
import ../shelter { Terrain, find_shelter }

// The relief is averaged with this many earlier days.
const steadying_days = 3

var texture = dunes.Texture()

// When the browser resets its graphics, it gives each canvas back blank. So every layer is
// repainted when this changes.
var canvases_restored = 0

// The event doesn't bubble, so it's caught on its way down.
pub fn repaint_when_restored(map: HTMLElement) {
  map.on_contextrestored(_ => @canvases_restored += 1, capture: true)
}

pub view Ground() {
  task paint {
    restart on @canvases_restored, expedition.dig.id

    await next_draw()
    ruins.paint(fresh_pen(document.element("canvas#ground")) else return, expedition.dig)
  }

  <canvas id="ground" width="1920" height="1200" aria-hidden="true"></canvas>
}

pub view Dunes() {
  task paint {
    restart on @canvases_restored, expedition.dig.id, scene.year.fences, scene.day

    await next_draw()
    pen = fresh_pen(document.element("canvas#dunes")) else return
    pixels = dunes.picture(scene.evenings(steadying_days), @texture)
    pen.put_image_data(ImageData(Uint8ClampedArray(pixels), picture_width, picture_height), 0, 0)
  }

  <canvas id="dunes" width={picture_width} height={picture_height} aria-hidden="true"></canvas>
}

pub view SitePlan() {
  task paint {
    restart on @canvases_restored, scene.day

    await next_draw()
    pen = fresh_pen(document.element("canvas#site-plan")) else return
    site_plan.paint(pen, expedition.dig, scene.year, scene.day)
  }

  <canvas id="site-plan" width="1920" height="1200" aria-hidden="true"></canvas>
}

pub view SandMap() {
  task paint {
    restart on @canvases_restored, scene.day

    await next_draw()
    pen = fresh_pen(document.element("canvas#sand-map")) else return
    sand_map.paint(pen, expedition.dig, scene.evening().city_sand)
  }

  <canvas id="sand-map" width="1920" height="1200" aria-hidden="true"></canvas>
}

pub view Marks() {
  live walls = expedition.dig.walls()

  task paint {
    restart on @canvases_restored,
      expedition.dig.id,
      scene.year.fences,
      scene.day,
      scene.fences,
      scene.season,
      replay.phase

    await next_draw()
    pen = fresh_pen(document.element("canvas#marks")) else return
    if replay.phase == :planning {
      marks.paint_survey(pen, @walls)
    } else {
      marks.paint_strings(pen, expedition.dig.rooms.map(room => room.floor))
    }

    marks.paint_camp(pen, expedition.dig.camp, scene.evening())
    paint_fences(pen)
  }

  <canvas
    id="marks"
    width="1920"
    height="1200"
    role="img"
    aria-label="A map of {expedition.dig.title} on day {scene.day}"
  ></canvas>
}

fn paint_fences(pen: Pen) {
  desert = scene.evening()
  terrain = Terrain { depths: desert.depths(), fence_tops: scene.fence_tops() }
  if scene.can_change_fences {
    marks.paint_shelter(pen, find_shelter(terrain, scene.prevailing_wind.heading), desert)
  }

  for fence in scene.fences {
    color = if fence.crosses(expedition.dig.camp) { "#c22f22" } else { "#3d2a14" }
    marks.paint_fence(pen, fence, terrain.fence_tops, desert, color)
    if scene.can_change_fences { marks.paint_handles(pen, fence, color) }
  }
}
