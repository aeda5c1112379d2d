// Let the Wind Dig, a game of uncovering a buried city with nothing but fences.
import widgets/toasts
import widgets/tooltips
import ./replay
import ./views/cart { PlanTools }
import ./views/map { DesertMap }
import ./views/notebook { Notebook }
import ./views/timeline { Timeline, Transport }

view Page() {
  <div class="app dark">
    <header class="masthead"><h1>"Let the Wind Dig"</h1></header>
    <main>
      <div class="stage">
        <div class="toolbar" inert={replay.start.running}>
          if replay.year is none { <PlanTools/> } else { <Transport/> }
        </div>
        <DesertMap/>
        <Timeline/>
      </div>
      <Notebook/>
    </main>
    <toasts.ToastList/>
    <tooltips.Tooltips/>
  </div>
}
