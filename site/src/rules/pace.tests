import ./test_boards { campaign, three_eras }
import ./players

// At 3 points a turn, Thrifty finds Fire on turn 4, Song on 8, Kilns on 13 and Bronze on 20.
fn thrifty(turns: Int) -> Game { players.play_all(campaign(three_eras(), 3, turns))[0].game }

test "an era lasts until the next opens, or the campaign ends" {
  expect spans(thrifty(25)).map(span => (span.from, span.to)) == [(0, 4), (4, 13), (13, 25)]
  expect spans(thrifty(12)).map(span => (span.from, span.to)) == [(0, 4), (4, 12)]
}

test "a standing counts only what has happened by its turn" {
  game = thrifty(25)
  expect standing(game, 0) == Standing { discoveries: 0, income: 3, points: 0, saving_for: none }
  expect standing(game, 4) == Standing { discoveries: 1, income: 3, points: 2, saving_for: none }
  expect standing(game, 5)
    == Standing { discoveries: 1, income: 4, points: 6, saving_for: game.tree.techs[4] }
}

test "a discovery has room as far as its nearer neighbor" {
  expect [0, 1, 2, 3].map(at => room_around(thrifty(25), at)) == [4, 4, 5, 7]
  expect room_around(thrifty(6), 0) == 6
}

expect ticks(1) == [0, 1] and ticks(45).last() == 45 and ticks(500).size == 11
