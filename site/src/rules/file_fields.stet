// The fields that each part of a file may have.
import json { Node }
import ./design_file { Unreadable }

const board_fields: List<Str> = [
  "title", "income", "turns", "long_wait", "goal", "eras", "technologies",
]

const era_fields: List<Str> = ["name", "opens_at"]
const card_fields: List<Str> = ["id", "name", "era", "cost", "bonus", "needs"]

// Fails if the board, an era or a card has a field that it shouldn't.
pub fn check(text: Str) fails Unreadable {
  {
    file = json.parse(text)
    file.deny_unknown_names(board_fields)
    for era in file.at("eras").items() { era.deny_unknown_names(era_fields) }
    for card in file.at("technologies").items() { card.deny_unknown_names(card_fields) }
  } catch error {
    fail Unreadable { why: "{error}" }
  }
}
