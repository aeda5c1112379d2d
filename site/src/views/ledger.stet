// The figures that go with the map of where the sand went.
import ../expedition
import ../paint/color { Color }
import ../paint/sand_map { dot_color }
import ../scene
import ../whereabouts { Whereabouts }

pub view Ledger() {
  live desert = scene.evening()
  live found = Whereabouts(expedition.dig, @desert.city_sand)

  <h3>"The city's sand"</h3>
  <p class="muted">
    "The dots follow the {@desert.city_sand.at_start.with_commas()} slabs that covered the city at the start. A larger dot is more slabs."
  </p>
  <dl class="ledger whereabouts">
    <Entry label="Still on the city" slabs={@found.city} swatch={dot_color(:city)}/>
    <Entry label="In the camp" slabs={@found.camp} swatch={dot_color(:camp)}/>
    <Entry label="Out in the desert" slabs={@found.desert} swatch={dot_color(:desert)}/>
    <Entry label="Gone over the border" slabs={@found.over_border}/>
  </dl>
  <h3>"Every slab on the map"</h3>
  <dl class="ledger balance">
    <Entry label="At the start" slabs={@desert.at_start()}/>
    <Entry label="Plus blown in" slabs={@desert.blown_in()}/>
    <Entry label="Minus blown out" slabs={@desert.blown_out()}/>
    <Entry label="Counted today" slabs={@desert.on_map()} class="total"/>
  </dl>
}

view Entry(label: Str, slabs: Int, swatch: Color? = none, ...div) {
  <div
    style.--swatch={if swatch is some(color) { "rgb({color.red} {color.green} {color.blue})" }}
    ...
  >
    <dt>{label}</dt><dd>{slabs.with_commas()}</dd>
  </div>
}
