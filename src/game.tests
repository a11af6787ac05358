const control = TimeControl { clock: 10s, increment: 100ms, startup: 1s }

test "a move costs the mover its time, and earns the increment" {
  var game = Game.new(control)
  game.rule(Reply { answer: :move(1), waited: 3s })
  expect game.clock(:south) == 7.1s and game.clock(:north) == 10s
  expect game.turn_number() == 2 and game.outcome is none
}

test "starting up is free, but what's left of that time isn't kept" {
  var game = Game.new(control)
  expect game.allowance(true) == 11s and game.allowance(false) == 10s
  game.rule(Reply { answer: :move(1), waited: 200ms, was_launched: true })
  game.rule(Reply { answer: :move(1), waited: 1.5s, was_launched: true })
  expect game.clock(:south) == 10.1s and game.clock(:north) == 9.6s
}

test "a move at the last instant counts, and a later one doesn't" {
  var game = Game.new(control)
  game.rule(Reply { answer: :move(1), waited: 10s })
  expect game.outcome is none and game.clock(:south) == 100ms
  game.rule(Reply { answer: :move(1), waited: 10s + 1us })
  expect game.outcome == :forfeited(:north, :out_of_time)
  expect game.outcome?.winner() == :south
}

test "sowing an empty pit forfeits" {
  var game = Game.new(control)
  for _ in 0..2 { game.rule(Reply { answer: :move(3), waited: 0s }) }
  expect game.outcome == :forfeited(:south, :empty_pit(3)) and game.turns.size == 1
}

test "any legal moves reach a result on the board" (choices: [u8; 16]) {
  var game = Game.new(control)
  while game.outcome is none {
    pits: [Pit] = [1, 2, 3, 4, 5, 6]
    legal = pits.filter(pit => game.board.seeds(game.board.to_move, pit) > 0)
    pit = legal[Int(choices[game.turns.size % 16]) % legal.size]
    game.rule(Reply { answer: :move(pit), waited: 50ms })
  }

  expect game.board.store(:south) + game.board.store(:north) == 48
  expect game.outcome?.winner() == game.board.leader()
}
