// Plays one game: wakes each bot in turn, times it, and freezes it again.
import ./game { Answer, Fault, Game, Reply }
import ./kalah { Side }
import ./protocol { Inbox }

// The two bots of a game. `:broken` reports trouble that's the referee's, and not a bot's.
pub port Bots {
  // Sends the request, and lets the bot run. A bot is launched on its first turn, and again if
  // it was killed while it was frozen.
  wake(side: Side, request: Str) within forever
    -> resumed | launched | relaunched | not_launched(Text) | broken(Text)

  // Waits up to `wait` for output, and returns what came, which may be nothing. It only says that
  // the bot has died once all of its output has been returned. `:paused` means that the organizer
  // suspended the game, with both bots frozen.
  listen(side: Side, wait: Duration) within forever
    -> output(List<u8>) | died(Fault) | paused | broken(Text)

  // Says whether a process of the bot's has died since it was woken to a signal that came while it
  // was frozen. If so, the next `wake` launches it again.
  check(side: Side) within forever -> unharmed | harmed | broken(Text)

  // Returns :frozen once neither the bot nor any of its helpers can run.
  freeze(side: Side) within forever -> frozen | refused(Fault) | broken(Text)
}

// Why a game was left unfinished. Neither bot is to blame.
pub type Stoppage = interrupted | broken(why: Text)

// Time is charged a tick at a time. A tick that overruns by more than `max_overrun` means that the
// referee itself was held up, and might have left an answer unread, so the rest isn't charged.
const tick = 20ms
const max_overrun = 5ms

pub fn play(edit game: Game) {
  claim succeeds == (game.outcome is not none)

  var inboxes = [Inbox.new(), Inbox.new()]
  while game.outcome is none {
    side = game.board.to_move
    take_turn(edit game, edit inboxes[Int(side)])
    if game.outcome is not none or game.board.to_move == side { continue }
    match Bots.freeze(side) {
      :frozen => {}
      :refused(fault) => game.forfeit(side, fault)
      :broken(why) => fail Stoppage.broken(why)
      :canceled | :timed_out => fail Stoppage.interrupted
      :malformed => panic("Bots is provided in this process")
    }
  }
}

fn take_turn(edit game: Game, edit inbox: Inbox) {
  require game.outcome is none

  var reply = ask(edit game, edit inbox)

  // A fault may be the opponent's doing. A new process has no such excuse, so once is enough.
  if game.judge(reply) is :fault(_) and was_harmed(game.board.to_move) {
    reply = ask(edit game, edit inbox)
  }

  game.rule(reply)
}

fn was_harmed(side: Side) -> Bool {
  match Bots.check(side) {
    :unharmed => false
    :harmed => true
    :broken(why) => fail Stoppage.broken(why)
    :canceled | :timed_out => fail Stoppage.interrupted
    :malformed => panic("Bots is provided in this process")
  }
}

// Asks the side to move for its move.
fn ask(edit game: Game, edit inbox: Inbox) -> Reply {
  side = game.board.to_move
  was_launched = match Bots.wake(side, protocol.request(game)) {
    :resumed => false
    :launched => true
    :relaunched => {
      inbox = Inbox.new()  // Half a line from the old process would spoil the new one's answer.
      game.note_relaunch()
      true
    }
    :not_launched(why) => return Reply { answer: :fault(:not_launched(why)), waited: 0s }
    :broken(why) => fail Stoppage.broken(why)
    :canceled | :timed_out => fail Stoppage.interrupted
    :malformed => panic("Bots is provided in this process")
  }

  allowance = game.allowance(was_launched)
  (answer, waited) = wait_for_answer(side, game.turn_number(), allowance, edit inbox)
  Reply { answer, waited, was_launched }
}

// Returns the answer and how long it took.
fn wait_for_answer(
  side: Side,
  turn: Int,
  allowance: Duration,
  edit inbox: Inbox,
) -> (Answer, Duration) {
  require allowance >= 0s

  // An answer that the referee has found is never ruled late.
  claim if succeeds { 0s <= result.1 <= allowance }

  var waited = 0s, last_look = Clock.monotonic(), has_time = true
  loop {
    if inbox.take_answer(turn, has_ended: false) is some(answer) { return (answer, waited) }
    if not has_time { return (:fault(:out_of_time), waited) }

    // When time is up there's one more look, with no wait, for an answer that's already in the
    // pipe.
    wait = min(allowance - waited, tick)
    has_time = wait > 0s
    heard = Bots.listen(side, wait)
    now = Clock.monotonic()
    if heard is not :paused {
      waited = min(waited + (now - last_look).clamp(0s, wait + max_overrun), allowance)
    }

    last_look = now
    match heard {
      :output(bytes) => inbox.add(bytes)
      :paused => has_time = true  // That wasn't a look.
      :died(fault) => return (inbox.take_answer(turn, has_ended: true) else :fault(fault), waited)
      :broken(why) => fail Stoppage.broken(why)
      :canceled | :timed_out => fail Stoppage.interrupted
      :malformed => panic("Bots is provided in this process")
    }
  }
}
