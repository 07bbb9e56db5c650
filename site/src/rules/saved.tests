import json
import ./test_boards { Few, Several, Sketch, campaign, three_eras }

fn ids(cards: [tree.Tech]) -> List<Id> { cards.map(tech => tech.id) }

// `place` picks the card to drop on, or the bottom of the column.
data Drop { id: Several, era: Few, place: Several }

test "a dropped card lands where it was dropped, and those that stay keep their order" (
  sketch: Sketch,
  drops: List<Drop>,
) {
  var file = DesignFile.of(campaign(sketch.tree(), 5, 20))
  for Drop { id, era, place } in drops {
    before = design_in(file).tree
    if not before.techs.has(id) { continue }
    others = ids(before.columns()[era]).filter(other => other != id)
    above = others.get(place % (others.size + 1))
    file = from_text(json.encode(edited(file, :move(id, era, above)))) else panic("it reads back")

    after = design_in(file).tree
    column = ids(after.columns()[era])
    expect column.get((column.find(id) else panic("it has arrived")) + 1) == above
    stayed = ids(before.cards()).filter(other => {
      other != id and after.techs[other].era == before.techs[other].era
    })

    expect ids(after.cards()).filter(other => stayed.has(other)) == stayed
  }
}

test "saved text isn't loaded if it's damaged, or its prerequisites form a circle" {
  var file = DesignFile.of(campaign(three_eras(), 5, 20))
  expect from_text(json.encode(file)) == file
  expect from_text(json.encode(file)[..40]) is none

  // Fire and Song need each other.
  file.technologies[0].needs = [4]
  file.technologies[1].needs = [1]
  expect from_text(json.encode(file)) is none
}
