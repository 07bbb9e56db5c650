// The ways in which a file whose fields are all in order can still break the board's rules.
import ./design_file { DesignFile }
import ./file_fields
import ./tree { Id, Name, Refusal, max_eras, max_techs }

// `at` is a card's place in the file.
pub type Fault =
  | no_eras
  | first_era_shut
  | too_many_eras
  | card_refused(at: Size, why: Refusal)
  | link_refused(at: Size, need: Id, why: Refusal)
  | stray_goal(Id)

// What to correct in the file, in whole sentences.
pub fn Fault.message(self, file: DesignFile) -> Text {
  eras: List<Name?> = file.eras.map(era => some(era.name))
  match self {
    :no_eras => "The board has nothing in its \"eras\". It needs at least one."
    :first_era_shut => "{file_fields.subject(:era, eras, 0)} has {file.eras[0].opens_at} for its \"opens_at\". That must be 0, since the first era is open from the start."
    :too_many_eras => "{file_fields.subject(:era, eras, max_eras)} is one too many, since \"eras\" can list only {max_eras}."
    :card_refused(at, why) => "{subject(file, at)} {card_complaint(file, at, why)}"
    :link_refused(at, need, why) =>
      "{subject(file, at)} has {need} in its \"needs\", but {link_complaint(file, at, need, why)}"
    :stray_goal(id) => "The board has {id} for its \"goal\", but no card has that id."
  }
}

fn card_complaint(file: DesignFile, at: Size, why: Refusal) -> Text {
  card = file.technologies[at]
  match why {
    :no_such_era => "has {card.era} for its \"era\", but the last era's number is {file.eras.size - 1}. Eras are counted from 0 there."
    :id_taken => "has {card.id} for its \"id\", but {mention(file, card.id)} has that id too."
    else => "is one too many, since \"technologies\" can list only {max_techs}."
  }
}

fn link_complaint(file: DesignFile, at: Size, need: Id, why: Refusal) -> Text {
  match why {
    :later_era(_, _) => "{mention(file, need)} is in a later era."
    :circular(_, _) if need == file.technologies[at].id => "a card can't need itself."
    :circular(_, _) => "{mention(file, need)} needs it in turn, directly or through others."
    else => "no card has that id."
  }
}

fn subject(file: DesignFile, at: Size) -> Text { file_fields.subject(:card, card_names(file), at) }

// The first card that has this id.
fn mention(file: DesignFile, id: Id) -> Text {
  at = file.technologies.find_where(card => card.id == id) else panic("the tree found that card")
  file_fields.mention(:card, card_names(file), at)
}

fn card_names(file: DesignFile) -> List<Name?> { file.technologies.map(card => some(card.name)) }
