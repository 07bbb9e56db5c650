// A board on which a designer sorts a strategy game's technologies into eras, and sees how
// simulated players get through them.
import widgets/toasts
import widgets/tooltips
import ./board { Board }
import ./impact { Impact }
import ./inspector { Inspector }
import ./overview { Overview }
import ./selection
import ./timeline { Timeline }
import ./toolbar { Toolbar }

view Page() {
  <main class="app">
    <Toolbar/>
    <Board/>
    <Impact/>
    <Timeline/>
    <aside class="panel" tabindex="-1">
      if selection.tech is some(tech) {
        <Inspector key={tech.id} tech={tech}/>
      } else {
        <Overview/>
      }
    </aside>
    <toasts.ToastList/>
    <tooltips.Tooltips/>
  </main>
}
