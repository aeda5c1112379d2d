// How to play.
import widgets/dialog
import widgets/shortcuts
import ../commands

pub view Guide() {
  <dialog.Dialog class="guide" aria-label="How to play" on.close={commands.show_guide(false)}>
    <header>
      <h2>"How to dig with no shovel"</h2>
      <button on.click={commands.show_guide(false)}>"Close"</button>
    </header>
    <CrossSection/>
    <p>
      "Each day the wind lifts slabs of sand and drops them farther on, so open ground gets back about as much as it loses. A fence stops that trade. Sand piles up in its lee, where the wind can't lift it, and the ground beyond goes on losing sand with nothing to replace it."
    </p>
    <ul>
      <li>
        "Plant fences across the wind, about fifteen meters upwind of the rooms that you want."
      </li>
      <li>"A fence stops working once it's buried, and the sand comes back."</li>
      <li>"Dunes walk when the wind turns. Check every season for where yours will go."</li>
      <li>
        "The weather is the same on each try, so watch a year, move a fence, and run it again."
      </li>
    </ul>
    <h3>"Planning season by season"</h3>
    <p>
      "Choose a season under the map to plan it. You'll see the sand as it will lie on the evening before, with dots where that season's fences and the dunes shelter it. A change starts with that season, and leaves the earlier ones as they were."
    </p>
    <ul>
      <li>
        "A new fence stands on the sand as it then lies. It stays to the year's end, or until a season that hasn't the reed for it."
      </li>
      <li>
        "Each season has the whole cart. Remove a fence, and you get all of its reed back from this season on, even if it's buried."
      </li>
      <li>
        "Moving or stretching a fence takes it down and plants a new one. Clear takes down every fence from this season on, including those that go up later."
      </li>
      <li>
        "If a fence comes down before winter, press Keep up beside it in the list. The same fence then stands to the year's end, so long as each later season has the reed."
      </li>
      <li>"Undo and Redo take you to the season of their change."</li>
      <li>"If the camp is buried before a season begins, go back and change an earlier one."</li>
      <li>"Planning earns no stars. Start the seasons, and play or skip to the year's end."</li>
    </ul>
    <h3>"Keys"</h3>
    <p>
      "Tab goes from the map to the seasons, and Enter chooses one. On the map, the arrows move a cursor, and Shift makes it stride. Enter picks up or puts down a fence, Escape drops it, and Delete removes one."
    </p>
    <shortcuts.Sheet commands={commands.all}/>
  </dialog.Dialog>
}

view CrossSection() {
  <svg
    viewBox="0 0 600 150"
    role="img"
    aria-label="Seen from the side, a dune builds round a fence, and walls are laid bare beyond it."
  >
    <rect y="120" width="600" height="30" fill="#5f5149"/>
    for x in [340, 400, 460, 540] {
      <rect x={x} y="106" width="11" height="14" fill="#f4ecdc"/>
    }
    <rect x="351" y="118" width="49" height="3" fill="#2fa6a8"/>
    <rect x="411" y="118" width="49" height="3" fill="#b4553a"/>
    <path d="M0 120V98C60 98 95 84 150 56C175 46 200 50 215 60L295 120Z" fill="#e3a95f"/>
    <path d="M480 120C520 116 545 98 600 96V120Z" fill="#e3a95f"/>
    <path d="M160 98V28" stroke="#8a5a2b" stroke-width="5" stroke-linecap="round"/>
    <path
      d="M14 58H92m-9-6 9 6-9 6M330 72H470m-9-6 9 6-9 6"
      fill="none"
      stroke="currentColor"
      stroke-width="1.5"
    />
    <g fill="currentColor" font-size="14" text-anchor="middle">
      <text x="56" y="44">"Full of sand"</text>
      <text x="160" y="17">"Fence"</text>
      <text x="400" y="58">"Empty, so it digs"</text>
    </g>
  </svg>
}
