// What the referee and a bot say to each other. README.md describes it for bot authors.
import printf
import ./game { Answer, Game }
import ./kalah { Board, Pit, Side }

// The most that a bot may print for one turn, up to and including its answer.
pub const max_turn_bytes = 4096

// How much of a bad answer is quoted in the replay.
const max_quoted_bytes = 60

// Each request has the whole position, so a bot needs no memory of earlier ones.
pub fn request(game: Game) -> Text {
  side = game.board.to_move
  rows = "{row(game.board, side)} {row(game.board, side.opponent())}"
  "turn {game.turn_number()} {game.clock(side).ms()} {rows}\n"
}

fn row(board: Board, side: Side) -> Text {
  var text = ""
  for pit in 1..=6 { text.add("{board.seeds(side, pit)} ") }
  "{text}{board.store(side)}"
}

// What a bot has printed since its last answer.
//
// An answer depends only on those bytes, and not on how they were split into reads. So whatever
// follows an answer is kept for the bot's next turn, and can't spoil the move that came before it.
pub type Inbox { unread: List<u8> = [] }

pub fn Inbox.new() -> Inbox { Inbox {} }

pub fn Inbox.add(edit self, bytes: [u8]) { @unread.extend(bytes) }

// Returns none if the bot hasn't answered yet. Once its output has ended, a last line counts even
// without a newline.
pub fn Inbox.take_answer(edit self, turn: Int, has_ended: Bool) -> Answer? {
  var start = 0
  while start < @unread.size {
    end = start + @unread[start..].find_or_end('\n')
    has_newline = end < @unread.size
    next = if has_newline { end + 1 } else { end }
    if next > max_turn_bytes { return :fault(:flooded) }
    if not has_newline and not has_ended { return none }
    if parse_line(@unread[start..end], turn) is some(answer) {
      @unread.remove_range(0, next)
      return answer
    }

    start = next
  }

  none
}

// Returns none for chatter, which is any line whose first word isn't "move".
fn parse_line(line: [u8], turn: Int) -> Answer? {
  text = line.utf8_lossy()
  words = text.words().list()
  if words.first() != "move" { return none }

  // The turn's number shows that this answers the current request, and isn't a stray line.
  if words is [_, number, digits]
      and number == "{turn}"
      and digits.to_int() is some(chosen)
      and Pit.of(chosen) is some(pit) {
    return :move(pit)
  }

  :fault(:bad_answer(printf.replace_control_chars(text.trim().first_bytes(max_quoted_bytes))))
}
