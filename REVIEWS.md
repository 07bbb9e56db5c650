# Reviews

## 2027-01-09, of f5aea4b

I found three bugs, all in the page's controls, and none in the spec's rules or the games' numbers.

### What I tried

All of it ran on the built site, in Chromium, by mouse, keys and emulated touch.

- 100 random boards with many ties, against a model of my own: each card's turns, verdict and best
  worth, and each era's missing number, with a real worker. On each I moved an era (65 swaps, each
  then undone, and 35 refusals). All agreed.
- 26 odd files, such as a byte order mark, UTF-16, a field given twice, ids above 2^53, two boards
  in one file and a file cut short. Each opened whole or was refused with a reason.
- Doing things twice, half-typed and out-of-range entries, Undo or another tab's edit during a drag,
  replacing a board and getting it back, and reloading, closing or leaving the page while typing.
- The largest board. Weighing took 5 seconds, Play 23, and an edit with every possible link 2.

I didn't try full storage, a crash, an unreadable saved board or another browser.

### Bugs

**1. Ctrl+Z can take back an older edit in place of the last one.**

- Input: in Five Ages, set Medieval's gate to 9, and press Enter. Click "Add an era", press Ctrl+Z,
  and click the page's heading.
- Right answer: Era 6 goes, since Help lists Ctrl+Z as Undo. At the least, the gate stays 9.
- What it did: Era 6 stayed, and the gate went back to 7 and was saved, which shifted 30
  discoveries. The line under the board said only "After that change". The Undo button gets the 9
  back, but not after a reload.
- The same happened after "Add a technology" (an era that had been renamed got its old name back),
  and after picking a prerequisite (Steel's cost went from 250 back to 180, and the link stayed).

**2. On a phone, tapping Move later twice in one spot can remove an era.**

- Input: Five Ages, on a touch screen 393 pixels wide. Add an era, and tap its Move earlier twice.
  Then tap its Move later, wait 0.7 seconds, and tap the same spot again.
- Right answer: Era 6 moves again, or nothing happens. The ticket has the board follow the era "so
  that I can move it again", and someone who is only moving an era shouldn't lose one.
- What it did: the board scrolled Remove under the finger, and the second tap gave "Era 6 was merged
  into Renaissance." That happened at all six widths that I tried from 375 to 430, but not with taps
  0.15 seconds apart. From another scroll position, at 412, two more taps merged away Industrial and
  Renaissance. Undo is offered, until the page is left.

**3. A click that follows a typed number can be lost.**

- Input: in Five Ages, at 1440 by 900, open Steel, and type 100 as its cost. Without pressing Enter,
  click "Beeline for this".
- Right answer: Steel costs 100 and is starred. README.md says that leaving a field enters it, and
  the same steps do both for Guilds at 200.
- What it did: the cost changed, but the star stayed on Gunpowder, with no message. So the
  Beeliner's new turns were still for the old goal. A tap on a phone was lost too, as were a click
  on Delete (Alchemy, after typing 200) and one on a timeline's dot (after typing an income of 9).

### For the owner to decide

These follow the rules as README.md gives them, but could hurt a designer.

- **Deleting a card that's "Never worth taking" can keep every player out of an era.** Take an
  income of 5 and 20 turns. Early holds Huts (cost 50, no bonus) and Palace (500, no bonus). Late
  opens at 1, and holds Steam (40, bonus 1), which is the goal. Everyone gets Steam on turn 18, and
  Huts is never worth taking, with no warning on its card. Delete Huts, and nobody opens Late in
  time. Late isn't *locked*, since Palace counts, though nobody can pay for it. Should Huts be
  "Needed"?
- **Deleting two such cards can lock an era,** as README.md and Help say. On that board the findings
  list both Huts and Palace, and without both, Late has 1 discovery missing.
- **None of Five Ages' eras can be moved past another.** All four swaps are refused, each with a
  true reason. The ticket mentions no refusal, but SPEC.md rules out the plain swap. README.md asks
  whether the cards in the way should come along.

## 2027-01-09, a second review, of 154107d

I found four more bugs, all in the page's controls, and again none in the games' numbers. The code
hasn't changed since the review above, so its three bugs still stand.

### What I tried

I looked where that review didn't, on the built site in Chromium.

- 100 random boards, each after a drag, a new cost, a deletion or a removed era, against a model of
  my own: turns, shift tags, long waits, skipped eras, unchosen cards, a ledger, the standings on an
  earlier turn, and which cards came along. All agreed, and each drop gave the turns that it had
  shown.
- Killing the browser soon after an edit or an Undo, killing it again as it reopened, and reopening
  in two tabs. Nothing was lost. Going Back to the page showed what another tab had saved meanwhile.
- Full storage with one tab and with two, freeing it again, blocked storage, and a saved board cut
  short. The page warned each time, except in bug 4.
- Double clicks, held keys, the Era list and the prerequisites by the keys, interrupted moves by the
  keys, odd numbers and titles, switching tabs while typing, and 150 quick edits while weighing.

I didn't try a real phone, a screen reader or another browser.

### Bugs

**1. Typing an era's name in a card's Era list can move other cards to the wrong era, unannounced.**

- Input: in Five Ages, rename Renaissance to Modern. Open Steam Engine, go to its Era list with Tab,
  and type "Mod" without opening the list.
- Right answer: Steam Engine goes to Modern, and no other card moves, since README.md has just the
  cards that must come along do so. That's what happens if the list is opened first.
- What it did: Gunpowder also went from Modern to Medieval, and that was saved. Rusher now gets it
  on turn 90 and not 73, and Beeliner on 79 and not 76. But the line under the board said "Steam
  Engine moved to Modern: every discovery keeps its turn." One Undo left both cards in Medieval.
- Going one era too far with the arrows, and back (Up, Up, Down), does the same.

**2. A double click on an era's Remove can remove two eras.**

- Input: in Five Ages, at 1920 by 1080, double-click Classical's Remove.
- Right answer: just Classical goes, since nobody asked to remove Medieval. A double click on a
  prerequisite's × removes just one.
- What it did: Classical and Medieval were both merged into Ancient, with a message for each, and
  that took their names and gates. One Undo brings back only Medieval.
- It also happened at 1024 wide, by a double tap at 393, and at 1440 once the board had a sixth era.
  It didn't with five eras at 1280 or 1440.

**3. Looking at another tab while typing a name loses what was typed so far.**

- Input: click "Add a technology", and type "Animal". Switch to another browser tab, come back, type
  " Husbandry", and press Enter.
- Right answer: "Animal Husbandry". A cost carries on that way, with 12 and then 5 giving 125.
- What it did: the card was named "Husbandry". An era's name and the campaign's title do the same.

**4. With storage full, a reload drops what's being typed, without asking.**

- Input: make an edit to Five Ages, and then fill the site's local storage. Type "The Long Road to
  Rome" over the title, and reload without pressing Enter.
- Right answer: the browser asks first, as it does after Enter. README.md says that leaving the page
  enters what's typed, and that the page asks before you leave if it can't save.
- What it did: it reloaded with no question or message, and the title was "Five Ages". Only that one
  entry is lost.

### For the owner to decide

- **A click on a card's handle picks it up, and the next click on another card drops it there.**
  Click Compass's handle, and then Pottery as if to open it, and Compass moves to Ancient. The line
  under the board does show that a card is held, but neither Help nor README.md gives this way of
  moving one.
- **A board with a title of 255 letters can't be downloaded,** and the page says nothing. One of 200
  can. Should a title have a limit?
