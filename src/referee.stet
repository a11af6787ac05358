// Plays one game: wakes each bot in turn, times it, and freezes it again.
import ./game { Answer, Fault, Game, Reply }
import ./kalah { Side }
import ./protocol { Inbox }

// The two bots of a game. `:broken` reports trouble that's the referee's, and not a bot's.
pub port Bots {
  // Sends the request, and lets the bot run. A bot is launched on its first turn, and again if
  // it was killed while it was frozen.
  wake(side: Side, request: Str) within forever
    -> resumed | launched | relaunched | not_launched(Text) | broken(Text)

  // Waits up to `wait` for output, and returns what came, which may be nothing. It only says that
  // the bot has died once all of its output has been returned. `:paused` means that the organizer
  // suspended the game, with both bots frozen.
  listen(side: Side, wait: Duration) within forever
    -> output(List<u8>) | died(Fault) | paused | broken(Text)
    guarded claim if result is :died(fault) { fault is :exited(_) | :killed(_) }

  // Says whether the bot has lost a process to a signal that came while it was frozen, between its
  // turns or for a pause. If so, the next `wake` launches it again.
  check(side: Side) within forever -> unharmed | harmed | broken(Text)

  // Returns :frozen once neither the bot nor any of its helpers can run.
  freeze(side: Side) within forever -> frozen | refused(Fault) | broken(Text)
    guarded claim if result is :refused(fault) { fault is :would_not_freeze | :too_many_helpers }
}

// Why a game was left unfinished. Neither bot is to blame.
pub type Stoppage = interrupted | broken(why: Text)

// Time is charged a tick at a time. A tick that overruns by more than `max_overrun` means that the
// referee itself was held up, and might have left an answer unread, so the rest isn't charged.
const tick = 20ms
const max_overrun = 5ms

pub fn play(edit game: Game) {
  require game.outcome is none

  claim succeeds == (game.outcome is not none)

  // A bot is only woken once its opponent has been frozen, unless that has yet to be launched.
  claim before Bots.wake(side, _) { is_asleep(side.opponent()) }

  // Only the bot that was woken last can forfeit, so never one that's frozen.
  claim if game.outcome is some(:forfeited(side, _)) { was_woken_last(side) }

  // It's only ruled out of time after a last look for its answer.
  claim if game.outcome is some(:forfeited(_, :out_of_time)) { looked_at_the_end() }

  var inboxes = [Inbox.new(), Inbox.new()]
  while game.outcome is none {
    invariant game.outcome is not none or is_asleep(game.board.to_move.opponent())
    invariant if game.outcome is some(:forfeited(side, _)) { was_woken_last(side) }
    invariant if game.outcome is some(:forfeited(_, :out_of_time)) { looked_at_the_end() }

    side = game.board.to_move
    take_turn(edit game, edit inboxes[Int(side)])
    if game.outcome is not none or game.board.to_move == side { continue }
    match Bots.freeze(side) {
      :frozen => {}
      :refused(fault) => game.forfeit(side, fault)
      :broken(why) => fail Stoppage.broken(why)
      :canceled | :timed_out => fail Stoppage.interrupted
      :malformed => panic("Bots is provided in this process")
    }
  }
}

fn take_turn(edit game: Game, edit inbox: Inbox) {
  require game.outcome is none

  // The ruling is on the bot's latest reply, just as it came.
  claim before Game.rule(_, ruled_on) { last ask returned reply and reply == ruled_on }
  claim if succeeds { Game.rule.calls.size == 1 }

  // A bot only forfeits if it's found unharmed after its last try.
  claim if game.outcome is some(:forfeited(_, _)) {
    last Bots.check(old game.board.to_move) returned :unharmed
      and after ask returned _ { Bots.check called }
  }

  // A good move always stands, and only harm earns another try.
  claim before ask(asked_in, _) {
    ask never called
      or (last Bots.check(old game.board.to_move) returned :harmed
        and after ask returned _ { Bots.check called }
        and last ask returned previous
        and asked_in.judge(previous) is :fault(_))
  }

  var reply = ask(edit game, edit inbox)

  // A fault may come of being frozen. A new process only has that excuse after a pause, so it takes
  // the organizer to keep this going.
  while game.judge(reply) is :fault(_) and was_harmed(game.board.to_move) {
    invariant last ask returned latest and latest == reply

    reply = ask(edit game, edit inbox)
  }

  game.rule(reply)
}

fn was_harmed(side: Side) -> Bool {
  match Bots.check(side) {
    :unharmed => false
    :harmed => true
    :broken(why) => fail Stoppage.broken(why)
    :canceled | :timed_out => fail Stoppage.interrupted
    :malformed => panic("Bots is provided in this process")
  }
}

// Asks the side to move for its move.
fn ask(edit game: Game, edit inbox: Inbox) -> Reply {
  // Asking costs neither side anything, and only the side to move is woken.
  claim game.differs_only_in_relaunches(old game)
  claim before Bots.wake(side, _) { side == old game.board.to_move }

  // The bot gets its own clock, and the startup time only if it was launched for this turn.
  claim before wait_for_answer(side, turn, allowance, _) {
    side == old game.board.to_move
      and turn == (old game).turns.size + 1
      and allowance == (old game).allowance(not last Bots.wake returned :resumed)
  }

  // The reply is what came of waiting, unless the bot couldn't be launched.
  claim if succeeds {
    if last Bots.wake returned :not_launched(_) {
      result.answer is :fault(:not_launched(_)) and result.waited == 0s
    } else {
      result.was_launched == not (last Bots.wake returned :resumed)
        and last wait_for_answer returned (answer, waited)
        and answer == result.answer
        and waited == result.waited
    }
  }

  side = game.board.to_move
  was_launched = match Bots.wake(side, protocol.request(game)) {
    :resumed => false
    :launched => true
    :relaunched => {
      inbox = Inbox.new()  // Half a line from the old process would spoil the new one's answer.
      game.note_relaunch()
      true
    }
    :not_launched(why) => return Reply { answer: :fault(:not_launched(why)), waited: 0s }
    :broken(why) => fail Stoppage.broken(why)
    :canceled | :timed_out => fail Stoppage.interrupted
    :malformed => panic("Bots is provided in this process")
  }

  allowance = game.allowance(was_launched)
  (answer, waited) = wait_for_answer(side, game.turn_number(), allowance, edit inbox)
  Reply { answer, waited, was_launched }
}

// Returns the answer and how long it took.
fn wait_for_answer(
  side: Side,
  turn: Int,
  allowance: Duration,
  edit inbox: Inbox,
) -> (Answer, Duration) {
  require allowance >= 0s

  // An answer that the referee has found is never ruled late.
  claim if succeeds { 0s <= result.1 <= allowance }

  // The answer is the one in the bot's output. Only if there's none has it died or run out of time.
  claim if succeeds {
    output = old inbox.unread + heard()
    has_died = last Bots.listen returned :died(_)
    is_silent = protocol.is_reading_of(none, output, turn, has_died)
    match result.0 {
      :fault(:out_of_time) => is_silent and not has_died
      :fault(fault) if fault is :exited(_) | :killed(_) =>
        is_silent and last Bots.listen returned :died(cause) and cause == fault
      answer => protocol.is_reading_of(answer, output, turn, has_died)
    }
  }

  // It only runs out of time once it has had all of it, and the referee has then looked once more.
  claim if succeeds and result.0 is :fault(:out_of_time) {
    result.1 == allowance and looked_at_the_end()
  }

  // The time is what the clock showed while the referee was listening, less pauses and hold-ups.
  claim if succeeds { result.1.micros() == min(micros_owed(), allowance.micros()) }
  claim if succeeds { result.1.micros() <= micros_listening() }
  claim before Bots.listen(bot, wait) { bot == side and 0s <= wait <= 20ms }

  var waited = 0s, last_look = Clock.monotonic(), has_time = true
  loop {
    invariant 0s <= waited <= allowance
    invariant inbox.unread == old inbox.unread + heard()
    invariant not last Bots.listen returned :died(_)
    invariant has_time or (waited == allowance and looked_at_the_end())
    invariant Clock.monotonic.calls.size == Bots.listen.calls.size + 1
    invariant Clock.monotonic.calls[Bots.listen.calls.size].result == last_look
    invariant waited.micros() == min(micros_owed(), allowance.micros())
    invariant waited.micros() <= micros_listening()

    if inbox.take_answer(turn, has_ended: false) is some(answer) { return (answer, waited) }
    if not has_time { return (:fault(:out_of_time), waited) }

    // When time is up there's one more look, with no wait, for an answer that's already in the
    // pipe.
    wait = min(allowance - waited, tick)
    has_time = wait > 0s
    news = Bots.listen(side, wait)
    now = Clock.monotonic()
    if news is not :paused {
      waited = min(waited + (now - last_look).clamp(0s, wait + max_overrun), allowance)
    }

    last_look = now
    match news {
      :output(bytes) => inbox.add(bytes)
      :paused => has_time = true  // That wasn't a look.
      :died(fault) => return (inbox.take_answer(turn, has_ended: true) else :fault(fault), waited)
      :broken(why) => fail Stoppage.broken(why)
      :canceled | :timed_out => fail Stoppage.interrupted
      :malformed => panic("Bots is provided in this process")
    }
  }
}

// Each time that it was woken, it has since been frozen.
spec fn is_asleep(side: Side) -> Bool {
  after Bots.wake(woken, _) returned _ { woken != side or Bots.freeze(side) returned :frozen }
}

spec fn was_woken_last(side: Side) -> Bool { last Bots.wake(woken, _) returned _ and woken == side }

// All the output that has come from the bot.
spec fn heard() -> [u8] {
  Bots.listen.calls.flat_map(call => if call.result is some(:output(bytes)) { bytes } else { [] })
}

// The latest look had no time left to wait, and wasn't lost to a pause.
spec fn looked_at_the_end() -> Bool { last Bots.listen(_, wait) returned :output(_) and wait == 0s }

// The time between the readings of the clock on either side of a look. A pause counts for nothing.
spec fn micros_of_look(index: Int) -> Int {
  readings = Clock.monotonic.calls
  if Bots.listen.calls.get(index)?.result is not some(:paused)
      and readings.get(index)?.result is some(start)
      and readings.get(index + 1)?.result is some(end) {
    max((end - start).micros(), 0)
  } else {
    0
  }
}

spec fn micros_listening() -> Int {
  range_list(0, Bots.listen.calls.size).sum(index => micros_of_look(index))
}

// Each look counts for at most 5 ms more than it was meant to take.
spec fn micros_owed() -> Int {
  range_list(0, Bots.listen.calls.size)
    .sum(index => min(micros_of_look(index), Bots.listen.calls[index].args.wait.micros() + 5000))
}
