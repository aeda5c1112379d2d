// The panel beside the map.
import icons { Icon }
import ../expedition
import ../replay
import ./cart { Cart }
import ./timeline { describe }

pub view Notebook() {
  <aside class="notebook">
    if replay.year is none { <Briefing/> } else { <Diary/> }
  </aside>
}

view Briefing() {
  <h2>{expedition.dig.title}</h2>
  <p class="muted">{expedition.dig.brief}</p>
  <div class="stack" inert={not replay.is_planning}><Cart/></div>
  <button class="primary" aria-busy={replay.start.running} on.click={replay.start()}>
    <Icon name={icons.wind}/>
    if replay.start.running { "The wind is rising…" } else { "Start the seasons" }
  </button>
}

view Diary() {
  <header class="date">
    <hgroup>
      <h2>"Day {replay.day}"</h2>
      <p>
        if replay.day == 0 {
          "The fences are up"
        } else {
          {describe(expedition.dig.climate.wind_on(replay.day))}
        }
      </p>
    </hgroup>
    <button class="small" class.primary={replay.is_over} on.click={replay.back_to_planning()}>
      "Change the fences"
    </button>
  </header>
}
