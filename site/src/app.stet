// A board on which a designer sorts a strategy game's technologies into eras, and sees how
// simulated players get through them.
import widgets/tooltips
import ./board { Board }

view Page() {
  <main class="app">
    <h1>"Technology Era Board"</h1>
    <Board/>
    <tooltips.Tooltips/>
  </main>
}
