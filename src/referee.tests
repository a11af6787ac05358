import sim
import tasks
import ./game { TimeControl }

type Step =
  | think(Duration)
  | say(Text)
  | answer  // with the first legal move
  | exit
  | succumb  // to a signal that came while it was frozen
  | pause
  | hold_up_referee(Duration)

// A bot takes its steps while it's awake. When it has none left, it answers each request at once.
type FakeBot {
  steps: List<Step>,
  request: Text = "",
  is_launched: Bool = false,
  is_awake: Bool = false,
  can_freeze: Bool = true,
  is_killed_when_frozen: Bool = false,
  has_succumbed: Bool = false,
}

type FakeBots { bots: [FakeBot; 2] }

fn first_legal_move(request: Str) -> Text {
  words = request.words().list()
  index = words[3..9].find_where(seeds => seeds != "0") else panic("there's a legal move")
  "move {words[1]} {index + 1}\n"
}

FakeBots is Bots {
  fn wake(edit self, side: Side, request: Str) -> Bots.wake {
    expect not @bots[Int(side.opponent())].is_awake  // The two never run at once.
    _ = tasks.sleep(1h)  // Nobody may be charged for the time that waking and freezing take.
    edit bot = @bots[Int(side)]
    bot.request = request
    bot.is_awake = true
    if not replace(edit bot.is_launched, true) { return :launched }
    was_harmed = replace(edit bot.has_succumbed, false) or bot.is_killed_when_frozen
    if was_harmed { :relaunched } else { :resumed }
  }

  fn listen(edit self, side: Side, wait: Duration) -> Bots.listen {
    edit bot = @bots[Int(side)]
    match if bot.steps.is_empty() { Step.answer } else { bot.steps.remove(0) } {
      :think(time) => {
        _ = tasks.sleep(min(time, wait))
        if time > wait { bot.steps.insert(0, :think(time - wait)) }
        :output([])
      }
      :say(text) => :output(text.into_bytes())
      :answer => :output(first_legal_move(bot.request).into_bytes())
      :exit => :died(:exited(0))
      :succumb => {
        bot.has_succumbed = true
        :output([])
      }
      :pause => {
        _ = tasks.sleep(1h)
        :paused
      }
      :hold_up_referee(time) => {
        _ = tasks.sleep(time)
        :output([])
      }
    }
  }

  fn check(self, side: Side) -> Bots.check {
    if @bots[Int(side)].has_succumbed { :harmed } else { :unharmed }
  }

  fn freeze(edit self, side: Side) -> Bots.freeze {
    _ = tasks.sleep(1h)
    edit bot = @bots[Int(side)]
    if not bot.can_freeze { return :refused(:would_not_freeze) }
    bot.is_awake = false
    :frozen
  }
}

fn game_between(take south: FakeBot, take north: FakeBot) -> Game {
  sim.set_max_delay(0ms)
  var game = Game.new(TimeControl { clock: 1s, increment: 0s, startup: 100ms })
  with Bots = FakeBots { bots: [south, north] } { play(edit game) }
  game
}

fn game_of(take south: List<Step>, take north: List<Step>) -> Game {
  game_between(FakeBot { steps: south }, FakeBot { steps: north })
}

test "each bot is charged for its own thinking and nothing else" {
  game = game_of([:think(400ms), :answer, :think(50ms)], [:think(70ms)])
  expect game.board.is_over()
  expect game.clock(:south) == 650ms and game.clock(:north) == 1s
}

test "an answer that's in the pipe when time runs out counts" {
  expect game_of([:think(1100ms)], []).board.is_over()
  expect game_of([:think(1101ms)], []).outcome == :forfeited(:south, :out_of_time)
}

test "a bot isn't charged while the referee is held up" {
  game = game_of([:answer, :hold_up_referee(1m)], [])
  expect game.board.is_over() and game.clock(:south) == 975ms
}

test "a pause costs nothing, even at the last instant" {
  expect game_of([:answer, :pause], []).clock(:south) == 1s
  expect game_of([:think(1100ms), :pause], []).board.is_over()
}

test "a bot forfeits if it floods, dies or won't freeze" {
  expect game_of([], [:say("y\n".repeat(3000))]).outcome == :forfeited(:north, :flooded)
  expect game_of([:answer, :exit], []).outcome == :forfeited(:south, :exited(0))
  expect game_between(FakeBot { steps: [] }, FakeBot { steps: [], can_freeze: false }).outcome
    == :forfeited(:north, :would_not_freeze)
}

test "a bot that's launched again starts up for free, and its old output is forgotten" {
  steps: List<Step> = [:say("move 1 1\nmove 3"), :think(100ms)]
  game = game_between(FakeBot { steps, is_killed_when_frozen: true }, FakeBot { steps: [] })
  expect game.board.is_over() and game.clock(:south) == 1s and game.relaunches.first() == 3
}

test "a fault that follows a fatal signal is excused, and costs no time" {
  fault: Step = each(:exit, :think(800ms), :say("move 3\n"), :say("move 3 1\n"))
  game = game_of([:answer, :think(300ms), :succumb, fault], [])
  expect game.board.is_over() and game.clock(:south) == 1s and game.relaunches == [3]
}

test "a bot that's been launched again is judged as usual" {
  expect game_of([:answer, :succumb, :exit, :exit], []).outcome == :forfeited(:south, :exited(0))
}

test "a bot is excused each time that a pause harms it, however often in a turn" {
  var steps: List<Step> = [:answer]
  for _ in 0..each(1..4) { steps.extend([:think(50ms), :pause, :succumb, :exit]) }
  game = game_of(steps, [])
  expect game.board.is_over() and game.clock(:south) == 1s
}

test "when both misbehave, the one whose turn comes first forfeits" {
  expect game_of([:answer, :exit], [:think(1h)]).outcome == :forfeited(:north, :out_of_time)
}

test "nothing that a bot does after its last move changes the result" {
  clean = game_of([], [])
  last = clean.turns[clean.turns.size - 1]
  earlier = clean.turns.count(turn => turn.side == last.side) - 1
  move = "move {clean.turns.size} {last.pit}"
  ending: List<Step> = match each(0..3) {
    0 => [:say("{move}\n"), :exit]
    1 => [:say(move), :exit]
    else => [:say("{move}\n" + "y\n".repeat(3000))]
  }

  steps = List.filled(earlier, Step.answer) + ending
  game = if last.side is :south { game_of(steps, []) } else { game_of([], steps) }
  expect game.outcome == clean.outcome and game.outcome is some(:won(_))
}

test "a bot that answers promptly never forfeits, whatever its opponent does" (steps: List<Step>) {
  game = game_of([], steps.filter(step => step is not :hold_up_referee(_)))
  expect game.outcome is not none and game.outcome is not some(:forfeited(:south, _))
  expect game.clock(:south) == 1s
}

test "an interrupted game has no outcome" {
  var game = Game.new(TimeControl { clock: 1s, increment: 0s, startup: 0s })
  with Bots = FakeBots { bots: [FakeBot { steps: [] }, FakeBot { steps: [] }] } {
    expect tasks.limit_waits(5h, () => play(edit game)) fails :interrupted
  }

  expect game.outcome is none and not game.turns.is_empty()
}
