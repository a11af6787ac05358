// The text that members read: results, replays and standings.
import printf
import unicode
import unix
import ./freezer
import ./game { Fault, Game, Turn }
import ./kalah { Board, Side }
import ./protocol
import ./tournament { Standing }

// What the reports need to know of a game, besides its moves.
pub data Heading { number: Int, south: Text, north: Text }

fn Heading.name(self, side: Side) -> Str {
  if side is :south { @south } else { @north }
}

pub fn summary(heading: Heading, game: Game) -> Text {
  "Game {heading.number}, {heading.south} v {heading.north}: {verdict(heading, game)}"
}

fn verdict(heading: Heading, game: Game) -> Text {
  outcome = game.outcome else return "unfinished, so it doesn't count"
  board = game.board
  match outcome {
    :won(side) => "{heading.name(side)} wins {board.store(side)}-{board.store(side.opponent())}"
    :drawn => "drawn {board.store(:south)}-{board.store(:north)}"
    :forfeited(side, fault) =>
      "{heading.name(side.opponent())} wins by forfeit, as {heading.name(side)} {reason(fault)}"
  }
}

fn reason(fault: Fault) -> Text {
  match fault {
    :out_of_time => "ran out of time"
    :flooded => "flooded its output (over {protocol.max_turn_bytes} bytes for one turn)"
    :bad_answer(line) => "played illegally (\"{line}\" isn't a move for this turn)"
    :empty_pit(pit) => "played illegally (pit {pit} is empty)"
    :exited(code) => "died (exit code {code})"
    :killed(signal) => "died ({signal_name(signal)})"
    :not_launched(why) => "couldn't be launched ({why})"
    :would_not_freeze => "couldn't be frozen"
    :too_many_helpers => "had over {freezer.max_threads} processes and threads"
  }
}

fn signal_name(number: Int) -> Text {
  kind = unix.SignalKind.of_number(number) else return "signal {number}"
  "SIG{kind.name.upper_ascii()}"
}

// `last_words` is the end of the standard error of a bot that forfeited.
pub fn replay(heading: Heading, game: Game, last_words: Str = "") -> Text {
  control = game.control
  var text = "{summary(heading, game)}\n"
  text.add("{heading.south} is South and {heading.north} is North. ")
  text.add("Each numbers its pits from 1 to 6, toward its store.\n")
  text.add("Clocks: {control.clock} each, {control.increment} more for each move, ")
  text.add("and {control.startup} free to start up.\n\n{diagram(Board.new())}\n")
  for index, turn in game.turns {
    text.add(relaunch_note(game, index + 1, heading.name(turn.side)))
    text.add("{index + 1}. {describe(heading, turn)}\n{diagram(turn.board)}\n")
  }

  text.add(relaunch_note(game, game.turn_number(), heading.name(game.board.to_move)))
  if game.outcome is some(:forfeited(side, fault)) {
    text.add("{game.turn_number()}. {heading.name(side)} {reason(fault)}, and forfeits.\n")
    if not last_words.is_blank() {
      text.add("   Its standard error ended with:\n{quoted(last_words)}")
    }

    text.add("\n")
  }

  "{text}Result: {verdict(heading, game)}\n"
}

// Marks each line, so that a bot can't pass off its own text as the referee's.
fn quoted(text: Str) -> Text {
  text.trim_end().lines().map(line => "   | {printf.replace_control_chars(line)}\n").join("")
}

fn relaunch_note(game: Game, turn: Int, name: Str) -> Text {
  if not game.relaunches.has(turn) { return "" }
  "{name} was killed or signaled while frozen, which isn't its fault, so it's launched again.\n"
}

fn describe(heading: Heading, turn: Turn) -> Text {
  var text = "{heading.name(turn.side)} sows pit {turn.pit}"
  if turn.effects.capture is some(capture) {
    text.add(", and captures {capture.seeds} seeds from pit {capture.pit} and the one opposite")
  }

  if turn.effects.has_extra_turn { text.add(", and earns an extra turn") }
  text.add(". (charged {seconds(turn.charged)}, {seconds(turn.clock)} left)")
  if turn.effects.sweep is some(sweep) {
    text.add(
      "\n   Final sweep: {sweep.south} to {heading.south}, {sweep.north} to {heading.north}."
    )
  }

  text
}

fn seconds(time: Duration) -> Text { "{time.float_seconds().to_fixed(3)}s" }

// Seeds travel counterclockwise, so North's pits run from right to left.
fn diagram(board: Board) -> Text {
  var north = "", south = ""
  for pit in 1..=6 {
    north = cell(board.seeds(:north, pit)) + north
    south.add(cell(board.seeds(:south, pit)))
  }

  "   North [{cell(board.store(:north))} ]{north}\n"
    + "               {south} [{cell(board.store(:south))} ] South\n"
}

fn cell(seeds: Int) -> Text { "{seeds}".pad_start(3) }

pub fn standings_table(names: [Text], standings: [Standing]) -> Text {
  var rows: List<List<Text>> = [
    ["Rank", "Bot", "Points", "Played", "Won", "Drawn", "Lost", "Forfeited"],
  ]
  for Standing { rank, bot, tally } in standings {
    counts = [tally.points(), tally.played(), tally.won, tally.drawn, tally.lost, tally.forfeited]
    var row: List<Text> = ["{rank}", names[bot]]
    row.append(counts.map(count => "{count}"))
    rows.push(row)
  }

  unicode.format_table(rows, [:right, :left, :right, :right, :right, :right, :right, :right])
}
