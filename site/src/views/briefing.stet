// The panel until the year is on show: the dig's story and goals, and the cart.
import browser
import icons { Icon }
import page
import ../expedition
import ../planning
import ../replay
import ../scene
import ../year { burial_depth }
import ./camp_gauge { CampGauge }
import ./cart { Cart }
import ./rooms { RoomList, Tally }

pub view Briefing() {
  // The styles keep a control clear of the start button as it takes the focus, but Undo or a new
  // desert can then push it behind.
  task uncover_focus {
    restart on planning.plan, planning.season, planning.readiness

    await next_draw()
    focused = ".briefing :focus-visible:not(#start)"
    (control, start) = (page.rect(focused) else return, page.rect("#start") else return)
    if control.overlaps(start) {
      document.query_selector(focused)?.scroll_into_view(block: :nearest)
    }
  }

  is_starting = replay.phase == :starting

  <h2>{expedition.dig.title}</h2>
  <p class="muted">{expedition.dig.brief}</p>
  <ul class="goals">
    <li>
      <Icon name={icons.landmark}/>
      "A room is discovered when its whole floor stays bare for {expedition.dig.days_required} days in a row."
    </li>
    <li>
      <Icon name={icons.tent}/>
      "The camp is lost if its sand gets {burial_depth} slabs deep on average."
    </li>
    <li>
      <Icon name={icons.star}/>
      "Find {expedition.dig.targets[0]}, {expedition.dig.targets[1]} or {expedition.dig.targets[2]} rooms for one, two or three stars."
    </li>
  </ul>
  if planning.season != :spring and not scene.is_blank {
    <RoomsSoFar/>
    <CampGauge/>
  }
  <div class="stack" inert={is_starting}><Cart/></div>
  <button id="start" class="primary" aria-busy={is_starting} on.click={replay.start()}>
    <Icon name={icons.wind}/>
    if is_starting { "The wind is rising…" } else { "Start the seasons" }
  </button>
}

// The list is folded away to leave room for the fences. The map marks the rooms that are found.
view RoomsSoFar() {
  // Chromium's Tab skips a <details> that's itself an item of a phone's `reading-flow`.
  <div class="so-far">
    <details>
      <summary><Tally/></summary>
      <RoomList/>
    </details>
  </div>
}
