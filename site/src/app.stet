// Let the Wind Dig, a game of uncovering a buried city with nothing but fences.
import widgets/tabs
import widgets/toasts
import widgets/tooltips
import ./commands
import ./replay
import ./views/guide { Guide }
import ./views/map { DesertMap }
import ./views/masthead { Masthead }
import ./views/notebook { Notebook }
import ./views/timeline { Timeline }
import ./views/toolbar { Toolbar }

view Page() {
  <div class="app dark" on.keydown={commands.press(event)}>
    <Masthead/>
    <main>
      <Stage/>
      <Notebook/>
    </main>
    if commands.is_guide_open { <Guide/> }
    <toasts.ToastList/>
    <tooltips.Tooltips/>
  </div>
}

view Stage() {
  <div class="stage">
    <Toolbar/>
    if replay.phase == :watching {
      <tabs.Panel id="lenses"><DesertMap/></tabs.Panel>
    } else {
      <DesertMap/>
    }
    <Timeline/>
  </div>
}
