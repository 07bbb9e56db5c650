// A board on which a designer sorts a strategy game's technologies into eras, and sees how
// simulated players get through them.
import widgets/toasts
import widgets/tooltips
import ./board { Board }
import ./toolbar { Toolbar }

view Page() {
  <main class="app">
    <Toolbar/>
    <Board/>
    <toasts.ToastList/>
    <tooltips.Tooltips/>
  </main>
}
