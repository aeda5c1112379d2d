// The season's reed, the list of its fences, and advice on them.
import icons { Icon }
import ../expedition
import ../fence { Fence }
import ../planning

pub view Cart() {
  // The season's fences, each with its place in the whole plan.
  live listed = List
    .filled_by(planning.plan.fences.size, index => (index, planning.plan.fences[index]))
    .filter(((_, fence)) => fence.stands_in(planning.season))

  <label class="gauge">
    <span>"Reed in the cart in {planning.season.name}"</span>
    <b class="reed-left">"{planning.reed_left} of {planning.plan.cartload} m"</b>
    <progress max={planning.plan.cartload} value={planning.reed_left}></progress>
  </label>
  <ul class="fences" tabindex="-1" aria-label="Your fences">
    for row, (index, fence) in @listed key row {
      <li>
        <span class="meters">"{fence.length()} m"</span>
        <small>{describe_seasons(fence)}</small>
        if fence.last_season != :winter {
          <button
            class="small"
            aria-label="Keep up fence {row + 1}, of {fence.length()} m"
            disabled={not planning.is_ready}
            on.click={planning.keep_up(index)}
          >
            "Keep up"
          </button>
        }
        <button
          class="ghost icon small"
          aria-label="Remove fence {row + 1}, of {fence.length()} m"
          disabled={not planning.is_ready}
          on.click={planning.remove(index)}
        >
          <Icon name={icons.x}/>
        </button>
      </li>
    }
  </ul>

  <Advice/>
}

fn describe_seasons(fence: Fence) -> Text {
  (first, last) = (fence.first_season, fence.last_season)
  match Int(last) - Int(first) {
    0 => "{first.name} only"
    1 => "{first.name} and {last.name}"
    2 => "{first.name} to {last.name}"
    else => "all year"
  }
}

view Advice() {
  if planning.plan.fences.is_empty() {
    <p class="muted">
      "A fence heaps up a dune for about twelve meters downwind. Beyond that, the wind comes empty-handed, and digs. "
      <button
        class="link"
        disabled={not planning.is_ready}
        on.click={planning.replace_fences(expedition.dig.foremans_fences)}
      >
        "Ask the foreman"
      </button>
    </p>
  } else {
    <p class="muted">
      "Sand will gather on the dotted ground, and the digging starts beyond it. Pick a season under the map to plan it."
    </p>
  }

  record = expedition.record_for(expedition.dig.id)

  if record.best_score > 0 {
    <p class="muted">
      "Your best here is {record.best_score.with_noun("room", "rooms")}. "
      if record.best_fences != planning.plan.fences {
        <button
          class="link"
          disabled={not planning.is_ready}
          on.click={planning.replace_fences(record.best_fences)}
        >
          "Put those fences back"
        </button>
      }
    </p>
  }
}
