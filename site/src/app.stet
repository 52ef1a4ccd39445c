import widgets/tooltips
import ./state
import ./views/shots { ShotsScreen }

view Page() {
  <main>
    <h1>{state.shoot.title}</h1>
    <ShotsScreen/>
    <tooltips.Tooltips/>
  </main>
}
