// The year, laid out under the map. Its seasons are an almanac, and its slider is the time-lapse's.
import icons { Icon }
import ../expedition
import ../replay { Pace }
import ../scene
import ../weather { Season, Wind, days_in_year }

pub view Timeline() {
  <div class="timeline">
    if replay.phase == :watching {
      <input
        type="range"
        aria-label="Day"
        min="0"
        max={days_in_year}
        value={scene.day}
        on.input={replay.seek(value)}
      />
    }
    <div class="seasons">
      for season in Season.all {
        wind = expedition.dig.climate.prevailing(season)
        <button
          class="plain"
          aria-label="{season.title}: {wind.description()}"
          aria-pressed={season == scene.season}
          on.click={scene.show_season(season)}
        >
          <Vane wind={wind}/>
          <span><b>{season.title}</b><small>{wind.description()}</small></span>
        </button>
      }
    </div>
  </div>
}

view Vane(wind: Wind) {
  <span class="vane" style.rotate="{45 * Int(wind.heading)}deg">
    <Icon name={icons.move_right}/>
  </span>
}

pub view Transport() {
  label = if replay.is_playing { "Pause" } else if replay.is_over { "Replay" } else { "Play" }
  icon = if replay.is_playing {
    icons.pause
  } else if replay.is_over {
    icons.rotate_ccw
  } else {
    icons.play
  }

  <div class="transport">
    <button class="play" autofocus on.click={replay.play_or_pause()}>
      <Icon name={icon}/>{label}
    </button>
    <button
      class="icon"
      aria-label="Skip to the end"
      data-tip="Skip to the end"
      disabled={replay.is_over}
      on.click={replay.seek(days_in_year)}
    >
      <Icon name={icons.skip_forward}/>
    </button>
    <select aria-label="Pace" value={replay.pace} on.change={replay.set_pace(value)}>
      for pace in Pace.all { <option value={pace.name}>{pace.title}</option> }
    </select>
  </div>
}
