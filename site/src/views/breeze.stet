// Wisps of blown sand, which show the way that the season's wind heads.
import ../dice { Dice }
import ../weather { Wind }

data Wisp { lane: F64, head_start: F64, length: F64 }

const wisps = List.filled_by(70, i => {
  var dice = Dice(3, i)
  Wisp { lane: dice.fraction(), head_start: dice.fraction(), length: dice.fraction() }
})

// The style sheet moves them, so the page runs no code while it waits for the player.
pub view Breeze(wind: Wind) {
  seconds_to_cross = 420.0 / F64(max(wind.strength, 1))

  <div class="breeze" aria-hidden="true" style.rotate="{45 * Int(wind.heading)}deg">
    for i, wisp in wisps key i {
      <i
        style.top="{100.0 * wisp.lane}%"
        style.width="{3.0 + 6.0 * wisp.length}%"
        style.animation-duration="{seconds_to_cross * (1.3 - 0.6 * wisp.length)}s"
        style.animation-delay="{-20.0 * wisp.head_start}s"
      ></i>
    }
  </div>
}
