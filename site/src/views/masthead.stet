// The page's title, and the choice of dig.
import icons { Icon }
import ../commands
import ../dig { Dig }
import ../digs/all { digs }
import ../expedition
import ../findings
import ../planning
import ../replay
import ./stars { Stars }

pub view Masthead() {
  <header class="masthead">
    <h1>"Let the Wind Dig"</h1>
    <nav aria-label="Digs">
      for dig in digs key dig.id {
        <button
          class="ghost small"
          aria-pressed={dig.id == expedition.dig.id}
          on.click={travel_to(dig)}
        >
          <span>{dig.title}</span>
          <Stars count={findings.stars(dig, expedition.record_for(dig.id).best_score)}/>
        </button>
      }
    </nav>
    <button class="ghost small" on.click={commands.show_guide(true)}>
      <Icon name={icons.book_open}/>"How to play"
    </button>
  </header>
}

fn travel_to(dig: Dig) {
  if dig.id == expedition.dig.id { return }
  replay.back_to_planning()
  expedition.open(dig)
  planning.open_dig()
}
