// The panel beside the map.
import browser
import icons { Icon }
import page
import ../expedition
import ../findings
import ../planning
import ../replay
import ../scene
import ../year { burial_depth }
import ./cart { Cart }
import ./diary { CampGauge, Rooms, RoomsSoFar, Verdict }
import ./finds { Finds }
import ./ledger { Ledger }
import ./timeline { describe }

pub view Notebook() {
  <aside
    class="notebook"
    class.briefing={replay.phase != :watching}
    on.mount={ignore_double_clicks(element)}
  >
    if replay.phase == :watching { <Diary/> } else { <Briefing/> }
  </aside>
}

// A press here can slide another button under the pointer, so only the first click of a run counts.
// A key's press has a count of 0.
fn ignore_double_clicks(panel: HTMLElement) {
  panel.on_click(click => if click.detail > 1 { click.stop_propagation() }, capture: true)
}

view Briefing() {
  // The styles keep a control clear of the start button as it takes the focus, but Undo or a new
  // desert can then push it behind.
  task uncover_focus {
    restart on planning.plan, planning.season, planning.readiness

    await next_draw()
    focused = ".briefing :focus-visible:not(#start)"
    (control, start) = (page.rect(focused) else return, page.rect("#start") else return)
    if control.overlaps(start) {
      document.query_selector(focused)?.scroll_into_view(block: :nearest)
    }
  }

  is_starting = replay.phase == :starting

  <h2>{expedition.dig.title}</h2>
  <p class="muted">{expedition.dig.brief}</p>
  <ul class="goals">
    <li>
      <Icon name={icons.landmark}/>
      "A room is discovered when its whole floor stays bare for {expedition.dig.days_required} days in a row."
    </li>
    <li>
      <Icon name={icons.tent}/>
      "The camp is lost if its sand gets {burial_depth} slabs deep on average."
    </li>
    <li>
      <Icon name={icons.star}/>
      "Find {expedition.dig.targets[0]}, {expedition.dig.targets[1]} or {expedition.dig.targets[2]} rooms for one, two or three stars."
    </li>
  </ul>
  if planning.season != :spring and not scene.is_blank {
    <RoomsSoFar/>
    <CampGauge/>
  }
  <div class="stack" inert={is_starting}><Cart/></div>
  <button id="start" class="primary" aria-busy={is_starting} on.click={replay.start()}>
    <Icon name={icons.wind}/>
    if is_starting { "The wind is rising…" } else { "Start the seasons" }
  </button>
}

view Diary() {
  <header class="date">
    <hgroup>
      <h2>"Day {scene.day}"</h2>
      <p>
        if scene.day == 0 {
          "The fences are up"
        } else {
          {describe(expedition.dig.climate.wind_on(scene.day))}
        }
      </p>
    </hgroup>
    <button class="small" class.primary={replay.is_over} on.click={change_fences()}>
      "Change the fences"
    </button>
  </header>
  <div role="status" class="ending">
    if replay.is_over {
      <Verdict is_camp_buried={scene.year.is_camp_buried} score={findings.score(scene.year)}/>
    }
  </div>
  match replay.lens {
    :time_lapse => {
      <CampGauge/>
      <Rooms/>
    }
    :plan => <Finds/>
    :sand_map => <Ledger/>
  }
}

fn change_fences() {
  replay.back_to_planning()
  Window.focus("start")
}
