// The panel beside the map.
import browser
import ../replay
import ./briefing { Briefing }
import ./diary { Diary }

pub view Notebook() {
  <aside
    class="notebook"
    class.briefing={replay.phase != :watching}
    on.mount={ignore_double_clicks(element)}
  >
    if replay.phase == :watching { <Diary/> } else { <Briefing/> }
  </aside>
}

// A press here can slide another button under the pointer, so only the first click of a run counts.
// A key's press has a count of 0.
fn ignore_double_clicks(panel: HTMLElement) {
  panel.on_click(click => if click.detail > 1 { click.stop_propagation() }, capture: true)
}
