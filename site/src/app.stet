// Let the Wind Dig, a game of uncovering a buried city with nothing but fences.
import widgets/toasts
import widgets/tooltips
import ./expedition
import ./views/cart { Cart, PlanTools }
import ./views/map { DesertMap }

view Page() {
  <div class="app dark">
    <header class="masthead"><h1>"Let the Wind Dig"</h1></header>
    <main>
      <div class="stage">
        <PlanTools/>
        <DesertMap/>
      </div>
      <aside class="notebook">
        <h2>{expedition.dig.title}</h2>
        <p class="muted">{expedition.dig.brief}</p>
        <Cart/>
      </aside>
    </main>
    <toasts.ToastList/>
    <tooltips.Tooltips/>
  </div>
}
