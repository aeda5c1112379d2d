// The year, laid out under the map. Its seasons are an almanac, and its slider is the time-lapse's.
import icons { Icon }
import ../expedition
import ../replay
import ../scene
import ../weather { Season, Wind, days_in_year }

pub view Timeline() {
  <div class="timeline">
    if replay.phase == :watching {
      <input
        type="range"
        aria-label="Day"
        min="0"
        max={days_in_year}
        value={scene.day}
        on.input={replay.seek(value)}
      />
    }
    <div class="seasons">
      for season in Season.all {
        wind = expedition.dig.climate.prevailing(season)
        <button
          class="plain"
          aria-label="{season.title}: {wind.description()}"
          aria-pressed={season == scene.season}
          on.click={scene.show_season(season)}
        >
          <Vane wind={wind}/>
          <span><b>{season.title}</b><small>{wind.description()}</small></span>
        </button>
      }
    </div>
  </div>
}

view Vane(wind: Wind) {
  <span class="vane" style.rotate="{45 * Int(wind.heading)}deg">
    <Icon name={icons.move_right}/>
  </span>
}
