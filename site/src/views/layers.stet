// The map is a stack of canvases, so that each is repainted only when what it shows has changed.
import browser
import ../expedition
import ../paint/dunes
import ../paint/field { picture_height, picture_width }
import ../paint/marks
import ../paint/pen { Pen }
import ../paint/ruins
import ../paint/sand_map
import ../paint/site_plan
import ../replay
import ../scene
import ../shelter { Terrain, find_shelter }
import ./layer { Layer }

// The relief is averaged with this many earlier days.
const steadying_days = 3

var texture = dunes.Texture()

// These decide which evening is on show, and are quicker to compare than its sand.
live evening_key = (expedition.dig.id, scene.year.fences, scene.day)

pub view Ground() {
  <Layer
    id="ground"
    shows={expedition.dig.id}
    paint={pen => ruins.paint(pen, expedition.dig)}
    aria-hidden="true"
  />
}

pub view Dunes() {
  <Layer
    id="dunes"
    shows={@evening_key}
    paint={paint_dunes}
    pixels_per_cell={field.pixels_per_cell}
    aria-hidden="true"
  />
}

fn paint_dunes(pen: Pen) {
  pixels = dunes.picture(scene.evenings(steadying_days), @texture)
  pen.put_image_data(ImageData(Uint8ClampedArray(pixels), picture_width, picture_height), 0, 0)
}

pub view SitePlan() {
  <Layer
    id="site-plan"
    shows={@evening_key}
    paint={pen => site_plan.paint(pen, expedition.dig, scene.year, scene.day)}
    aria-hidden="true"
  />
}

pub view SandMap() {
  <Layer
    id="sand-map"
    shows={@evening_key}
    paint={pen => sand_map.paint(pen, expedition.dig, scene.evening().city_sand)}
    aria-hidden="true"
  />
}

pub view Marks() {
  live walls = expedition.dig.walls()
  live has_survey = replay.phase == :planning

  fn paint(pen: Pen) {
    if @has_survey {
      marks.paint_survey(pen, @walls)
    } else {
      marks.paint_strings(pen, expedition.dig.rooms.map(room => room.floor))
    }

    marks.paint_camp(pen, expedition.dig.camp, scene.evening())
    paint_fences(pen)
  }

  <Layer
    id="marks"
    shows={(@evening_key, scene.fences, scene.season, scene.can_change_fences, @has_survey)}
    paint={paint}
    role="img"
    aria-label="A map of {expedition.dig.title} on day {scene.day}"
  />
}

fn paint_fences(pen: Pen) {
  desert = scene.evening()
  terrain = Terrain { depths: desert.depths(), fence_tops: scene.fence_tops() }
  if scene.can_change_fences {
    marks.paint_shelter(pen, find_shelter(terrain, scene.prevailing_wind.heading), desert)
  }

  for fence in scene.fences {
    color = if fence.crosses(expedition.dig.camp) { "#c22f22" } else { "#3d2a14" }
    marks.paint_fence(pen, fence, terrain.fence_tops, desert, color)
    if scene.can_change_fences { marks.paint_handles(pen, fence, color) }
  }
}
