import ./test_boards { three_eras }

fn play(aims: [Id], base_income: Income) -> Game {
  var game = Game(three_eras(), base_income)
  for aim in aims { game.take_turn(aim) }
  game
}

test "points are saved until they cover the cost, and the bonus starts on the next turn" {
  // Fire costs 10, and adds 1.
  game = play([1, 1, 1, 2], 4)
  expect game.turns.map(turn => (turn.income, turn.spent, turn.points))
    == [(4, 0, 4), (4, 0, 8), (4, 10, 2), (5, 0, 7)]
  expect game.turn_of(1) == 3 and game.turn_of(2) is none
}

test "exactly enough is enough" {
  expect play([1], 10).has(1)
  expect not play([1], 9).has(1)
}

test "a rich player still needs the prerequisites and the era, and can't buy twice" {
  game = play([2, 4, 2, 1, 1, 3, 99, 2, 3], 100)
  expect game.found.map(made => (made.tech.name, made.turn))
    == [("Song", 2), ("Fire", 4), ("Kilns", 8), ("Bronze", 9)]
  expect [0, 1, 2].map(era => game.opened_on(era)) == [some(0), some(2), some(8)]
}

test "an era stays shut one discovery short" {
  game = play([1, 2, 3], 100)
  expect not game.has(3) and game.opened_on(2) is none
}
