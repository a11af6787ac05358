import ./game { Reply, TimeControl }

test "a request shows the board from the mover's side" {
  var game = Game.new(TimeControl { clock: 10s, increment: 0s, startup: 0s })
  expect request(game) == "turn 1 10000 4 4 4 4 4 4 0 4 4 4 4 4 4 0\n"
  game.rule(Reply { answer: :move(4), waited: 1s })
  expect request(game) == "turn 2 10000 5 4 4 4 4 4 0 4 4 4 0 5 5 1\n"
  game.rule(Reply { answer: :move(6), waited: 2.5s })
  expect request(game) == "turn 3 9000 5 5 5 0 5 5 1 5 4 4 4 4 0 1\n"
}

fn answer_to_turn_7(output: Str, has_ended: Bool) -> Answer? {
  var inbox = Inbox.new()
  inbox.add(output)
  inbox.take_answer(7, has_ended)
}

test answer_to_turn_7 {
  "move 7 3\n", false                        => :move(3)
  " move  7\t6 \r\n", false                  => :move(6)
  "hmm\n\nmoves are hard\nmove 7 1\n", false => :move(1)
  "move 7 3", false                          => none
  "move 7 3", true                           => :move(3)
  "hmm\n", true                              => none
  "move 7 0\n", false                        => :fault(:bad_answer("move 7 0"))
  "move 7 7\n", false                        => :fault(:bad_answer("move 7 7"))
  "move 6 3\n", false                        => :fault(:bad_answer("move 6 3"))
  "move 3\n", false                          => :fault(:bad_answer("move 3"))
  "move 7 3 4\n", false                      => :fault(:bad_answer("move 7 3 4"))
  "move 7 99999999999999999999\n", false     => :fault(:bad_answer("move 7 99999999999999999999"))
  "move \u{1b}[2J\n", false                  => :fault(:bad_answer("move \u{fffd}[2J"))
}

test "a turn's output may be 4096 bytes, and no more" {
  expect answer_to_turn_7("\n".repeat(4087) + "move 7 3\n", false) == :move(3)
  expect answer_to_turn_7("\n".repeat(4088) + "move 7 3\n", false) == :fault(:flooded)
  expect answer_to_turn_7("x".repeat(4096), false) is none
  expect answer_to_turn_7("x".repeat(4097), false) == :fault(:flooded)
}

test "a flood after a move counts against the next turn, and not that move" {
  var inbox = Inbox.new()
  inbox.add("move 7 3\n" + "y\n".repeat(3000))
  expect inbox.take_answer(7, false) == :move(3)
  expect inbox.take_answer(9, false) == :fault(:flooded)
}

table Piece | text: Str {
  answer    | "move 7 3"
  newline   | "\n"
  chatter   | "hmm"
  long      | "x"
}

test "the answer doesn't depend on how the output is split" (pieces: List<Piece>, size: u8) {
  output = pieces.map(piece => piece.text.repeat(if piece is :long { 2044 } else { 1 })).join("")
  var inbox = Inbox.new(), answer: Answer? = none
  for chunk in output.bytes.chunks(Int(size) + 1) {
    inbox.add(chunk)
    answer = inbox.take_answer(7, false)
    if answer is not none { break }
  }

  expect answer == answer_to_turn_7(output, false)
}
