// How deep the camp's sand is on the day that's on show.
import ../expedition
import ../scene
import ../year { burial_depth, slabs_on }

// The gauge's figure turns red from this depth, in tenths of a slab. Its bar stays gold.
const alarming_depth = 75

pub view CampGauge() {
  // It's rounded down, so that it only reads as full once the camp is buried.
  live tenths = 10 * slabs_on(scene.evening(), expedition.dig.camp) / expedition.dig.camp.size()

  <label class="gauge" class.alarming={@tenths >= alarming_depth}>
    <span>"Sand in the camp"</span>
    <b class="camp-depth">"{@tenths / 10}.{@tenths % 10} of {burial_depth} slabs"</b>
    <progress max={10 * burial_depth} value={@tenths}></progress>
  </label>
}
