// What the referee and a bot say to each other. README.md describes it for bot authors.
import printf
import ./game { Answer, Game }
import ./kalah { Board, Pit, Side }

// The most that a bot may print for one turn, up to and including its answer.
pub const max_turn_bytes = 4096

// How much of a bad answer is quoted in the replay.
const max_quoted_bytes = 60

// Each request has the whole position, so a bot needs no memory of earlier ones.
pub fn request(game: Game) -> Text {
  side = game.board.to_move
  rows = "{row(game.board, side)} {row(game.board, side.opponent())}"
  "turn {game.turn_number()} {game.clock(side).ms()} {rows}\n"
}

fn row(board: Board, side: Side) -> Text {
  var text = ""
  for pit in 1..=6 { text.add("{board.seeds(side, pit)} ") }
  "{text}{board.store(side)}"
}

// What a bot has printed since its last answer.
//
// An answer depends only on those bytes, and not on how they were split into reads. So whatever
// follows an answer is kept for the bot's next turn, and can't spoil the move that came before it.
pub type Inbox { pub readonly unread: List<u8> = [] }

pub fn Inbox.new() -> Inbox { Inbox {} }

pub fn Inbox.add(edit self, bytes: [u8]) {
  claim @unread == old @unread + bytes

  @unread.extend(bytes)
}

// Returns none if the bot hasn't answered yet. Once its output has ended, a last line counts even
// without a newline.
pub fn Inbox.take_answer(edit self, turn: Int, has_ended: Bool) -> Answer? {
  claim is_reading_of(result, old @unread, turn, has_ended)

  // What follows the answer is kept, and so is everything until there's an answer.
  claim match answer_start(old @unread, has_ended) {
    some(start) => @unread == (old @unread)[next_line(old @unread, start)..]
    none => @unread == old @unread
  }

  var start = 0
  while start < @unread.size {
    invariant @unread == old @unread and 0 <= start <= 4096 and start <= @unread.size
    invariant start == @unread.size or starts_line(@unread, start)
    invariant every at in 0..start { not starts_move_line(@unread, at) }

    end = start + @unread[start..].find_or_end('\n')
    has_newline = end < @unread.size
    next = if has_newline { end + 1 } else { end }
    if next > max_turn_bytes { return :fault(:flooded) }
    if not has_newline and not has_ended { return none }
    if parse_line(@unread[start..end], turn) is some(answer) {
      prove starts_move_line(@unread, start) and next == next_line(@unread, start)
      prove answer_start(@unread, has_ended) == start
      @unread.remove_range(0, next)
      return answer
    }

    start = next
  }

  none
}

// Returns none for chatter, which is any line whose first word isn't "move".
fn parse_line(line: [u8], turn: Int) -> Answer? {
  claim (result is not none) == is_move_line(line)
  claim if result is some(answer) { is_meaning_of(answer, line, turn) }

  words = line.words().list()
  if words.first() != "move" { return none }

  // The turn's number shows that this answers the current request, and isn't a stray line.
  if words is [_, number, digits]
      and number == "{turn}"
      and digits.to_int() is some(chosen)
      and Pit.of(chosen) is some(pit) {
    return :move(pit)
  }

  quote = printf.replace_control_chars(line.utf8_lossy().trim().first_bytes(max_quoted_bytes))
  :fault(:bad_answer(quote))
}

// The rules for reading an answer, as README.md gives them. These share no code with the functions
// above.

spec fn line_end(output: [u8], start: Int) -> Int {
  require 0 <= start <= output.size

  start + output[start..].find_or_end('\n')
}

spec fn next_line(output: [u8], start: Int) -> Int {
  require 0 <= start <= output.size

  min(line_end(output, start) + 1, output.size)
}

spec fn starts_line(output: [u8], at: Int) -> Bool {
  0 <= at < output.size and (at == 0 or output[at - 1] == '\n')
}

spec fn is_move_line(line: [u8]) -> Bool {
  words = line.word_list()
  words.size > 0 and words[0] == "move"
}

spec fn starts_move_line(output: [u8], at: Int) -> Bool {
  starts_line(output, at) and is_move_line(output[at..line_end(output, at)])
}

// Where the first "move" line starts, if it's finished and ends within the limit.
spec fn answer_start(output: [u8], has_ended: Bool) -> Int? {
  start = try range_list(0, output.size).find_where(at => starts_move_line(output, at))
  is_finished = has_ended or line_end(output, start) < output.size
  if is_finished and next_line(output, start) <= 4096 { start } else { none }
}

// A "move" line that has this turn's number and a pit is that move, and any other is illegal.
spec fn is_meaning_of(answer: Answer, line: [u8], turn: Int) -> Bool {
  words = line.word_list()
  if words.size == 3
      and words[1] == signed_decimal(turn)
      and parsed_int(words[2]) is some(named)
      and 1 <= named <= 6 {
    answer is :move(pit) and pit == named
  } else {
    answer is :fault(:bad_answer(_))
  }
}

// Whether `answer` is what this output amounts to.
pub spec fn is_reading_of(answer: Answer?, output: [u8], turn: Int, has_ended: Bool) -> Bool {
  match answer_start(output, has_ended) {
    some(start) =>
      answer is some(found) and is_meaning_of(found, output[start..line_end(output, start)], turn)
    none if output.size > 4096 => answer is some(:fault(:flooded))
    none => answer is none
  }
}

// Nothing that a bot prints after its answer can change it, and nor can exiting. So it doesn't
// matter how the output is split into reads, either.
pub proof fn answer_is_final(output: [u8], more: [u8], turn: Int, answer: Answer, has_ended: Bool) {
  require is_reading_of(answer, output, turn, false)

  claim is_reading_of(answer, output + more, turn, has_ended)
}

// A bot that prints just what README.md asks for is understood.
pub proof fn plain_answer_is_read(turn: Int, pit: Pit, answer: Answer?) {
  require 1 <= turn < 1 << 32
  require is_reading_of(
    answer,
    "move " + signed_decimal(turn) + " " + signed_decimal(pit) + "\n",
    turn,
    false,
  )

  claim answer == :move(pit)

  number = signed_decimal(turn)
  digit = signed_decimal(pit)
  line = "move " + number + " " + digit
  output = line + "\n"
  prove every c in number { c is '0'..='9' }
  prove digit.size == 1 and 1 <= number.size <= 20
  tail = " " + number + " " + digit
  prove line.word_start(0) == 0 and line.word_end(1) == 4
  prove line[0..4] == "move" and line[4..] == tail
  prove line.word_list().size == 3
    and line.word_list()[0] == "move"
    and line.word_list()[1] == number
    and line.word_list()[2] == digit
  skip_to_is(output, 0, '\n', line.size)
  prove output[0..line_end(output, 0)] == line
  prove starts_move_line(output, 0)
  prove answer_start(output, false) == 0
  int_reads_back(pit, 0)
}
