// A board on which a designer sorts a strategy game's technologies into eras, and sees how
// simulated players get through them.
import widgets/dialog
import widgets/toasts
import widgets/tooltips
import ./board { Board }
import ./commands
import ./findings { Findings }
import ./help { Help }
import ./impact { Impact }
import ./inspector { Inspector }
import ./overview { Overview }
import ./presses
import ./selection
import ./timeline { Timeline }
import ./toolbar { Toolbar }

view Page() {
  <main class="app" on.keydown={commands.hear_page_key(event)} on.mousedown={presses.note(event)}>
    <Toolbar/>
    <Board/>
    <Impact/>
    <Timeline/>
    <aside id="panel" class="panel" aria-label="Details" tabindex="-1">
      if selection.tech is some(tech) {
        <Inspector key={tech.id} tech={tech}/>
        <Findings/>
      } else {
        <Overview/>
      }
    </aside>
    <Help/>
    <dialog.ConfirmDialog/>
    <toasts.ToastList/>
    <tooltips.Tooltips/>
  </main>
}
