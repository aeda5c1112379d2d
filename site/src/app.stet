// Let the Wind Dig, a game of uncovering a buried city with nothing but fences.
import widgets/tabs
import widgets/toasts
import widgets/tooltips
import ./commands
import ./replay { Lens }
import ./views/cart { PlanTools }
import ./views/guide { Guide }
import ./views/map { DesertMap }
import ./views/masthead { Masthead }
import ./views/notebook { Notebook }
import ./views/timeline { Timeline, Transport }

view Page() {
  <div class="app dark" on.keydown={commands.press(event)}>
    <Masthead/>
    <main>
      <Stage/>
      <Notebook/>
    </main>
    if commands.is_guide_open { <Guide/> }
    <toasts.ToastList/>
    <tooltips.Tooltips/>
  </div>
}

view Stage() {
  <div class="stage">
    <div class="toolbar" inert={replay.phase == :starting}>
      if replay.phase == :watching {
        <Transport/>
        <tabs.Tabs
          id="lenses"
          aria-label="Views of the year"
          items={Lens.all}
          selected={replay.lens}
          on.select={replay.look_through(value)}
        >
          view label(lens) { {lens.title} }
        </tabs.Tabs>
      } else {
        <PlanTools/>
      }
    </div>
    if replay.phase == :watching {
      <tabs.Panel id="lenses"><DesertMap/></tabs.Panel>
    } else {
      <DesertMap/>
    }
    <Timeline/>
  </div>
}
