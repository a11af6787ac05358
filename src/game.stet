// One game's clocks, record and rulings. It knows nothing of processes, so its rules can be proved.
import ./kalah { Board, Effects, Pit, Side }

// `increment` is added after each move. `startup` is free time on a turn that launches the bot.
pub data TimeControl { clock: Duration, increment: Duration, startup: Duration }
  where 0s < clock <= 24h, 0s <= increment <= 24h, 0s <= startup <= 24h

pub type Fault =
  | out_of_time
  | flooded
  | bad_answer(line: Text)
  | empty_pit(Pit)
  | exited(code: Int)
  | killed(signal: Int)
  | not_launched(why: Text)
  | would_not_freeze
  | too_many_helpers

pub type Answer = move(Pit) | fault(Fault)

// What came of asking a bot for a move. `waited` is how long it was awake before it answered.
pub data Reply { answer: Answer, waited: Duration, was_launched: Bool = false } where waited >= 0s

pub type Outcome = won(Side) | drawn | forfeited(Side, Fault)

pub fn Outcome.winner(self) -> Side? {
  match self {
    :won(side) => side
    :drawn => none
    :forfeited(side, _) => side.opponent()
  }
}

// A move that was played, with the board and the mover's clock as it left them.
pub data Turn {
  side: Side,
  pit: Pit,
  effects: Effects,
  board: Board,
  charged: Duration,
  clock: Duration,
}

pub type Game {
  pub readonly control: TimeControl,
  pub readonly board: Board,
  pub readonly turns: List<Turn> = [],
  pub readonly outcome: Outcome? = none,
  // The numbers of the turns that began by replacing a bot that was killed while it was frozen.
  pub readonly relaunches: List<Int> = [],
  south_clock: Duration,
  north_clock: Duration,
}
  claim @south_clock >= 0s and @north_clock >= 0s
  // A game that's over on the board has the board's result, and never a forfeit.
  claim @board.is_over() == (@outcome is some(:won(_) | :drawn))
  claim if @outcome is some(:won(side)) { @board.store(side) > @board.store(side.opponent()) }
  claim if @outcome is some(:drawn) { @board.store(:south) == @board.store(:north) }

pub fn Game.new(control: TimeControl) -> Game {
  claim every side: Side { result.clock(side) == control.clock }
  claim result.board == Board.new() and result.control == control
  claim result.turns.is_empty() and result.outcome is none

  Game { control, board: Board.new(), south_clock: control.clock, north_clock: control.clock }
}

pub fn Game.clock(self, side: Side) -> Duration {
  if side is :south { @south_clock } else { @north_clock }
}

// Turns count from 1, and an extra turn has a number of its own.
pub fn Game.turn_number(self) -> Int { @turns.size + 1 }

pub spec fn Game.differs_only_in_relaunches(self, other: Game) -> Bool {
  self == Game { ..other, relaunches: @relaunches }
}

pub fn Game.note_relaunch(edit self) {
  // It goes on record, and costs nobody anything.
  claim @relaunches == old @relaunches + [@turns.size + 1]
  claim @differs_only_in_relaunches(old self)

  @relaunches.push(@turn_number())
}

// How long the side to move may take.
pub fn Game.allowance(self, was_launched: Bool) -> Duration {
  claim result == @clock(@board.to_move) + if was_launched { @control.startup } else { 0s }

  @clock(@board.to_move) + @free_time(was_launched)
}

fn Game.free_time(self, was_launched: Bool) -> Duration {
  if was_launched { @control.startup } else { 0s }
}

fn Game.charge_for(self, reply: Reply) -> Duration {
  max(reply.waited - @free_time(reply.was_launched), 0s)
}

// Returns the move to play, or the reason why the side to move would forfeit.
pub fn Game.judge(self, reply: Reply) -> Answer {
  side = @board.to_move
  if @charge_for(reply) > @clock(side) { return :fault(:out_of_time) }
  if reply.answer is :move(pit) and @board.seeds(side, pit) == 0 { return :fault(:empty_pit(pit)) }
  reply.answer
}

// Rules on the reply of the side to move.
pub fn Game.rule(edit self, reply: Reply) {
  require @outcome is none

  spec mover = old @board.to_move
  spec clock = (old self).clock(mover)
  spec free = if reply.was_launched { old @control.startup } else { 0s }
  spec is_late = reply.waited - free > clock
  spec is_good =
    not is_late and reply.answer is :move(chosen) and (old @board).seeds(mover, chosen) > 0

  // A legal move that comes in time is played, and anything else is a forfeit.
  claim (@outcome is some(:forfeited(_, _))) == not is_good
  claim @turns.size == old @turns.size + if is_good { 1 } else { 0 }
  claim if is_good {
    @turns.last() is some(turn) and reply.answer == :move(turn.pit) and turn.board == @board
  }

  claim if is_good and reply.answer is :move(pit) { @board == after_move(old @board, pit).0 }
  claim if not is_good { @board == old @board }

  // A forfeit has the right reason.
  claim if @outcome is some(:forfeited(_, reason)) {
    match reply.answer {
      _ if is_late => reason is :out_of_time
      :fault(fault) => reason == fault
      :move(pit) => reason == :empty_pit(pit)
    }
  }

  // The record has what the move did and what it cost, and earlier turns stay as they were.
  claim (old @turns).is_prefix_of(@turns)
  claim if is_good and @turns.last() is some(turn) {
    turn.side == mover
      and turn.effects == after_move(old @board, turn.pit).1
      and turn.charged == max(reply.waited - free, 0s)
      and turn.clock == @clock(mover)
  }

  claim @control == old @control and @relaunches == old @relaunches

  // The side that's waiting can't lose time or forfeit, and the mover pays only for its own wait.
  claim @clock(mover.opponent()) == (old self).clock(mover.opponent())
  claim if @outcome is some(:forfeited(side, _)) { side == mover }
  claim @clock(mover) >= clock - reply.waited
  claim if is_good {
    @clock(mover) == clock - max(reply.waited - free, 0s) + @control.increment
  }

  match @judge(reply) {
    :fault(fault) => @forfeit(@board.to_move, fault)
    :move(pit) => @play(pit, @charge_for(reply))
  }
}

// Only claims use this.
fn after_move(take board: Board, pit: Pit) -> (Board, Effects) {
  effects = board.play(pit)
  (board, effects)
}

// A game that has ended can't be forfeited, whatever a bot does afterward.
pub fn Game.forfeit(edit self, side: Side, take fault: Fault) {
  require @outcome is none

  claim self == Game { ..old self, outcome: :forfeited(side, old fault) }

  @outcome = :forfeited(side, fault)
}

fn Game.play(edit self, pit: Pit, charged: Duration) {
  proved require @outcome is none and 0s <= charged <= @clock(@board.to_move)

  side = @board.to_move
  clock = @clock(side) - charged + @control.increment
  if side is :south { @south_clock = clock } else { @north_clock = clock }
  effects = @board.play(pit)
  @turns.push(Turn { side, pit, effects, board: @board, charged, clock })
  if @board.is_over() {
    @outcome = if @board.leader() is some(winner) { :won(winner) } else { :drawn }
  }
}
