// Which card is open for editing, and which one's prerequisites are picked out.
import ./rules/tree { Id, Tech }
import ./rules/wiring { Family }
import ./workspace

var chosen: Id? = none
var pointed_at: Id? = none

// This is none if the card has gone, as it does when adding it is undone.
pub live tech: Tech? = if @chosen is some(id) { workspace.design.tree.techs.get(id) } else { none }

pub live in_focus: Id? = @pointed_at else @chosen
pub live family = Family.of(workspace.design.tree, @in_focus)

// Opens a card, and brings it into sight if it was picked from the findings or the timeline.
pub fn select(id: Id) {
  (@chosen, @pointed_at) = (id, none)
  Window.scroll_into_view("card-{id}")
  Window.scroll("panel", 0, 0)
  Window.focus("panel")
}

// Closes the card, and gives the focus back to it.
pub fn close() {
  if @chosen is some(id) { Window.focus("card-{id}") }
  clear()
}

pub fn clear() { @chosen = none }

pub fn point_at(id: Id?) { @pointed_at = id }
