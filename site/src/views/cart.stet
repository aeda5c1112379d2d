// The controls that go with planning.
import icons { Icon }
import ../expedition
import ../planning

pub view PlanTools() {
  <p>"Drag on the sand to plant a fence. Drag a fence, or either end, to move it."</p>
  <button
    class="ghost icon"
    aria-label="Undo"
    data-tip="Undo"
    disabled={not planning.history.can_undo()}
    on.click={planning.undo_change()}
  >
    <Icon name={icons.undo_2}/>
  </button>
  <button
    class="ghost icon"
    aria-label="Redo"
    data-tip="Redo"
    disabled={not planning.history.can_redo()}
    on.click={planning.redo_change()}
  >
    <Icon name={icons.redo_2}/>
  </button>
  <button
    class="ghost"
    disabled={planning.plan.fences.is_empty()}
    on.click={planning.replace_fences([])}
  >
    "Clear"
  </button>
}

pub view Cart() {
  <label class="gauge">
    <span>"Reed in the cart"</span>
    <b class="reed-left">"{planning.reed_left} of {planning.plan.cartload} m"</b>
    <progress max={planning.plan.cartload} value={planning.reed_left}></progress>
  </label>
  <ul class="fences" tabindex="-1" aria-label="Your fences">
    for i, fence in planning.plan.fences key i {
      <li>
        "{fence.length()} m"
        <button
          class="ghost icon small"
          aria-label="Remove fence {i + 1}, of {fence.length()} m"
          on.click={planning.remove(i)}
        >
          <Icon name={icons.x}/>
        </button>
      </li>
    }
  </ul>

  <Advice/>
}

view Advice() {
  if planning.plan.fences.is_empty() {
    <p class="muted">
      "A fence heaps up a dune for about twelve meters downwind. Beyond that, the wind comes empty-handed, and digs. "
      <button class="link" on.click={planning.replace_fences(expedition.dig.foremans_fences)}>
        "Ask the foreman"
      </button>
    </p>
  } else {
    <p class="muted">
      "Sand will gather on the dotted ground, and the digging starts beyond it. Pick a season under the map to try its wind."
    </p>
  }

  record = expedition.record_for(expedition.dig.id)

  if record.best_score > 0 {
    <p class="muted">
      "Your best here is {record.best_score.with_noun("room", "rooms")}. "
      if record.best_fences != planning.plan.fences {
        <button class="link" on.click={planning.replace_fences(record.best_fences)}>
          "Put those fences back"
        </button>
      }
    </p>
  }
}
