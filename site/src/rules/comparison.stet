// What an edit did to the pace, from the reports before and after it.
import ./edits { Edit }
import ./players { Player }
import ./report { Report }
import ./tree { Id, Tech, swapped_place }

// How something's turn has changed. What's gained didn't happen before, and what's lost did.
pub type Shift = same | sooner(turns: Int) | later(turns: Int) | gained | lost

fn shift(before: Int?, after: Int?) -> Shift {
  match (before, after) {
    (some(was), some(now)) if now < was => :sooner(was - now)
    (some(was), some(now)) if now > was => :later(now - was)
    (none, some(_)) => :gained
    (some(_), none) => :lost
    else => :same
  }
}

// The reports alone can't tell which of two swapped eras was the one moved, so `change` says.
pub data Comparison { before: Report, after: Report, change: Edit? = none }

// The places that an era was moved from and to, if that's what the edit did.
pub fn Comparison.era_move(self) -> (Size, Size)? {
  if @change is some(:move_era(from, to)) { (from, to) } else { none }
}

// Where the era that's now in this place was before the edit.
fn Comparison.former_place(self, era: Size) -> Size {
  if @era_move() is some((from, to)) { swapped_place(era, from, to) } else { era }
}

pub fn Comparison.of_card(self, player: Player, id: Id) -> Shift {
  shift(@before.game_of(player).turn_of(id), @after.game_of(player).turn_of(id))
}

// Eras are known by their places, so they can't be compared once one has been added or removed.
fn Comparison.has_same_eras(self) -> Bool { @before.eras.size == @after.eras.size }

pub fn Comparison.of_era(self, player: Player, era: Size) -> Shift {
  if not @has_same_eras() or era >= @after.eras.size { return :same }
  shift(
    @before.game_of(player).opened_on(@former_place(era)),
    @after.game_of(player).opened_on(era),
  )
}

// The cards that have changed era.
pub fn Comparison.moved(self) -> List<Tech> {
  if not @has_same_eras() { return [] }
  @after.design.tree.cards().filter(tech => {
    @before.design.tree.techs.get(tech.id) is some(was) and was.era != @former_place(tech.era)
  })
}

// How many discoveries have shifted in each way, over all the players.
pub data Tally { sooner: Int = 0, later: Int = 0, gained: Int = 0, lost: Int = 0 }

pub fn Comparison.tally(self) -> Tally {
  var tally = Tally {}
  for id in Set.of(@before.design.tree.techs.keys() + @after.design.tree.techs.keys()) {
    for player in Player.all {
      match @of_card(player, id) {
        :same => {}
        :sooner(_) => tally.sooner += 1
        :later(_) => tally.later += 1
        :gained => tally.gained += 1
        :lost => tally.lost += 1
      }
    }
  }

  tally
}
