// The row of controls above the map.
import icons { Icon }
import widgets/tabs
import ../planning
import ../replay { Lens, Pace }
import ../weather { days_in_year }

pub view Toolbar() {
  <div class="toolbar" inert={replay.phase == :starting}>
    if replay.phase == :watching {
      <Transport/>
      <Lenses/>
    } else {
      <PlanTools/>
    }
  </div>
}

view PlanTools() {
  is_clear = planning.plan.fences.all(fence => fence.last_season.is_before(planning.season))

  <div class="prompt" role="status" tabindex="-1">
    <h3>"Planning {planning.season.name}"</h3>
    <Instructions/>
  </div>
  <button
    class="ghost icon"
    aria-label="Undo"
    data-tip="Undo"
    disabled={not (planning.is_ready and planning.history.can_undo())}
    on.click={planning.undo_change()}
  >
    <Icon name={icons.undo_2}/>
  </button>
  <button
    class="ghost icon"
    aria-label="Redo"
    data-tip="Redo"
    disabled={not (planning.is_ready and planning.history.can_redo())}
    on.click={planning.redo_change()}
  >
    <Icon name={icons.redo_2}/>
  </button>
  <button class="ghost" disabled={not planning.is_ready or is_clear} on.click={planning.clear()}>
    "Clear"
  </button>
}

view Instructions() {
  match planning.readiness {
    :ready => <p>"Drag on the sand to plant a fence. Drag a fence, or either end, to move it."</p>
    :waiting => <p>
      "Working out how the sand will lie. You can change the fences once it's ready."
    </p>
    :failed => <p class="trouble">
      "The winds couldn't be loaded. Check your connection. "
      <button class="link" on.click={planning.try_again()}>"Try again"</button>
    </p>
    :camp_buried(day) => <p class="trouble">
      "The camp was buried on day {day}. Choose an earlier season to save it."
    </p>
  }
}

view Transport() {
  label = if replay.is_playing { "Pause" } else if replay.is_over { "Replay" } else { "Play" }
  icon = if replay.is_playing {
    icons.pause
  } else if replay.is_over {
    icons.rotate_ccw
  } else {
    icons.play
  }

  <div class="transport">
    <button class="play" autofocus on.click={replay.play_or_pause()}>
      <Icon name={icon}/>{label}
    </button>
    <button
      class="icon"
      aria-label="Skip to the end"
      data-tip="Skip to the end"
      disabled={replay.is_over}
      on.click={replay.seek(days_in_year)}
    >
      <Icon name={icons.skip_forward}/>
    </button>
    <select aria-label="Pace" value={replay.pace} on.change={replay.set_pace(value)}>
      for pace in Pace.all { <option value={pace.name}>{pace.title}</option> }
    </select>
  </div>
}

view Lenses() {
  <tabs.Tabs
    id="lenses"
    aria-label="Views of the year"
    items={Lens.all}
    selected={replay.lens}
    on.select={replay.look_through(value)}
  >
    view label(lens) { {lens.title} }
  </tabs.Tabs>
}
