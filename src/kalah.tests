// South is to move. Each row is six pits and then a store.
fn position(south: [Int; 7], north: [Int; 7]) -> Board {
  var holes = [0; 14]
  for index in 0..7 {
    holes[index] = south[index]
    holes[7 + index] = north[index]
  }

  Board { holes, to_move: :south }
}

fn Board.row(self, side: Side) -> [Int; 7] {
  var row = [@store(side); 7]
  for pit in 1..=6 { row[pit - 1] = @seeds(side, pit) }
  row
}

const plain = Effects { capture: none, has_extra_turn: false, sweep: none }

test "a last seed in the store earns another turn, and one beyond it doesn't" {
  var board = Board.new()
  expect board.play(3) == Effects { ..plain, has_extra_turn: true }
  expect board.to_move == :south
  expect board.play(4) == plain
  expect board.to_move == :north
  expect board.row(:south) == [4, 4, 0, 0, 6, 6, 2] and board.row(:north) == [5, 5, 4, 4, 4, 4, 0]
}

test "a last seed in an empty pit captures the pit that it faces" {
  var board = position([1, 0, 3, 0, 0, 0, 15], [1, 2, 3, 4, 5, 6, 8])
  expect board.play(1).capture == Capture { pit: 2, seeds: 6 }
  expect board.row(:south) == [0, 0, 3, 0, 0, 0, 21] and board.row(:north) == [1, 2, 3, 4, 0, 6, 8]
}

test "nothing is captured from an empty pit, or on the opponent's side" {
  var board = position([1, 0, 3, 0, 0, 2, 15], [0, 2, 3, 4, 0, 6, 12])
  var other = copy board
  expect board.play(1) == plain and board.row(:south) == [0, 1, 3, 0, 0, 2, 15]
  expect other.play(6) == plain and other.row(:north) == [1, 2, 3, 4, 0, 6, 12]
}

test "thirteen seeds skip the opponent's store, and capture from where they began" {
  var board = position([13, 0, 0, 0, 0, 0, 10], [0, 0, 0, 0, 0, 2, 23])
  expect board.play(1).capture == Capture { pit: 1, seeds: 4 }
  expect board.row(:south) == [0, 1, 1, 1, 1, 1, 15] and board.row(:north) == [1, 1, 1, 1, 1, 0, 23]
}

test "emptying your own row gives no extra turn, and the opponent keeps theirs" {
  var board = position([0, 0, 0, 0, 0, 1, 22], [1, 2, 3, 0, 0, 0, 19])
  expect board.play(6) == Effects { ..plain, sweep: Sweep { south: 0, north: 6 } }
  expect board.is_over() and board.store(:north) == 25 and board.leader() == :north
}

test "a capture that empties the opponent's row ends the game, here in a draw" {
  var board = position([1, 0, 0, 0, 0, 4, 16], [0, 0, 0, 0, 3, 0, 24])
  expect board.play(1).sweep == Sweep { south: 4, north: 0 }
  expect board.is_over() and board.leader() is none
}

test "the 25th seed ends the game, and the 24th doesn't" {
  var board = position([2, 0, 0, 0, 2, 1, 23], [0, 0, 5, 0, 0, 0, 15])
  expect board.play(6).has_extra_turn and not board.is_over()
  expect board.play(5).sweep == Sweep { south: 3, north: 5 }
  expect board.store(:south) == 28 and board.store(:north) == 20
}

test "a sweep names the right sides when North ends the game" {
  var board = position([1, 1, 0, 0, 0, 0, 22], [0, 0, 0, 0, 0, 1, 23])
  _ = board.play(1)
  expect board.play(6).sweep == Sweep { south: 2, north: 0 }
}
