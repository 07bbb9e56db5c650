// The rules of the simulation, as the designer needs to know them.
import widgets/dialog
import widgets/shortcuts
import ./commands

var is_open = false

pub fn open() { @is_open = true }

pub view Help() {
  if @is_open {
    <dialog.Dialog class="help" aria-label="How it works" on.close={@is_open = false}>
      <h2 tabindex="-1" autofocus>"How it works"</h2>
      <ul>
        <li>
          <b>"A turn. "</b>
          "Each player collects its income, and then buys the card that it wants if it has the points. It buys one at most, and keeps the change. A bonus is paid from the next turn on."
        </li>
        <li>
          <b>"Eras. "</b>
          "An era opens when a player has made enough discoveries, counting all the earlier eras. It's skipped if the player opens the next one before buying any of its cards."
        </li>
        <li>
          <b>"Moving a card. "</b>
          "A card is never in an earlier era than its prerequisites, so whatever is in the way comes along. A click on a card's handle picks it up, and the next click on a card drops it there. To move one by the keys, press Space on its handle, and then the arrows."
        </li>
        <li>
          <b>"Moving an era. "</b>
          "The arrows in its heading, Move earlier and Move later, swap it with its neighbor. It takes its name and its cards, and the numbers of discoveries stay with the columns. Two eras can't be swapped while a card in one needs a card in the other."
        </li>
        <li>
          <b>"The numbers. "</b>
          "They're the turns on which Thrifty, Rusher, Investor and Beeliner got the card. An hourglass marks a long wait, and a tag under a turn says how far your last change moved it."
        </li>
        <li>
          <b>"Worth. "</b>
          "Each player has three games for a card: as played, without it and all that need it, and taken early, by heading for it once its era opens. In a game that gets the card, its worth is all the income collected, less what that player collects without it, less its cost. A weighed card shows the best of the eight."
        </li>
        <li>
          <b>"Verdicts. "</b>
          "A card gets the first that fits. "
          <i>"Out of reach: "</i>"no player opens its era. "
          <i>"Pays: "</i>"some worth as played is 0 or more. "
          <i>"Pays if taken early: "</i>"some worth taken early is. "
          <i>"Needed: "</i>"without it the Beeliner's goal is gone, or an era is newly locked. "
          <i>"Never worth taking: "</i>"any other card, even one that no game gets."
        </li>
        <li>
          <b>"What weighing leaves out. "</b>
          "Only research points count, and only these games are tried. Cards are weighed one at a time, so deleting two may lock an era."
        </li>
        <li>
          <b>"Ties. "</b>
          "Nothing is random. Between two equal cards, a player takes the one in the earlier era, and then the higher one."
        </li>
      </ul>
      <shortcuts.Sheet commands={commands.all}/>
      <footer>
        <button class="primary" on.click={@is_open = false}>"Back to the board"</button>
      </footer>
    </dialog.Dialog>
  }
}
