// Provides the referee's two bots as real processes.
import exec
import tasks
import unix
import ./bot { Bot }
import ./kalah { Side }
import ./orphans { Orphans }
import ./referee { Bots }

pub port Organizer {
  // Returns true once for each Ctrl-Z, and doesn't wait for one.
  wants_pause() within forever -> Bool
}

// `bot` is none until its first turn.
type Seat { command: exec.Command, bot: Bot? = none }

fn Seat.vacate(edit self) {
  if @bot.take() is some(launched) { launched.kill() }
}

pub type Seats { seats: [Seat; 2], orphans: Orphans }

pub fn Seats.new(
  take south: exec.Command,
  take north: exec.Command,
  take orphans: Orphans,
) -> Seats {
  Seats { seats: [Seat { command: south }, Seat { command: north }], orphans }
}

pub Seats is Bots {
  fn wake(edit self, side: Side, request: Str) -> Bots.wake {
    // Nothing that was orphaned runs beside a new bot.
    claim before Bot.launch(_) {
      Seat.vacate returned _ and after Seat.vacate returned _ { Orphans.kill_all returned _ }
    }

    edit seat = @seats[Int(side)]
    if edit seat.bot is some(frozen) {
      was_harmed = frozen.was_harmed() catch e {
        return if e.reason is :canceled { :canceled } else { :broken("can't look at a bot: {e}") }
      }

      if not was_harmed {
        frozen.send(request)
        frozen.thaw()
        return :resumed
      }
    }

    is_relaunch = seat.bot is not none
    seat.vacate()
    @orphans.kill_all() catch e { return :broken("can't kill what a bot left behind: {e}") }
    launched = Bot.launch(seat.command) catch e {
      return match e {
        :bots_fault(why) => :not_launched(why)
        :referees_fault(:canceled) => :canceled
        :referees_fault(cause) => :broken("can't start a process: {cause}")
      }
    }

    launched.send(request)
    seat.bot = launched
    if is_relaunch { :relaunched } else { :launched }
  }

  fn listen(edit self, side: Side, wait: Duration) -> Bots.listen {
    edit awake = @seats[Int(side)].bot else panic("a bot is woken before it's heard")
    wants_pause = match Organizer.wants_pause() {
      :ok(answer) => answer
      :canceled | :timed_out => return :canceled
      :malformed => panic("Organizer is provided in this process")
    }

    if wants_pause {
      pause(edit awake) catch e {
        return if e.reason is :canceled { :canceled } else { :broken("can't freeze a bot: {e}") }
      }

      return :paused
    }

    var output = List<u8>()
    death = awake.listen(wait, edit output)
    if death is some(fault) { return :died(fault) }
    if output.is_empty() and tasks.is_canceled() { :canceled } else { :output(output) }
  }

  fn check(edit self, side: Side) -> Bots.check {
    edit awake = @seats[Int(side)].bot else return :unharmed
    was_harmed = awake.was_harmed() catch e {
      return if e.reason is :canceled { :canceled } else { :broken("can't look at a bot: {e}") }
    }

    if was_harmed { :harmed } else { :unharmed }
  }

  fn freeze(edit self, side: Side) -> Bots.freeze {
    // Helpers that it has orphaned can't be frozen with it, so they have to be gone.
    claim if result is :frozen {
      last Bot.freeze returned none and after Bot.freeze returned _ { Orphans.kill_all returned _ }
    }

    edit awake = @seats[Int(side)].bot else panic("a bot is woken before it's frozen")
    refusal = awake.freeze() catch e {
      return if e.reason is :canceled { :canceled } else { :broken("can't freeze a bot: {e}") }
    }

    if refusal is some(fault) { return :refused(fault) }
    @orphans.kill_all() catch e { return :broken("can't kill what a bot left behind: {e}") }
    :frozen
  }
}

// Suspends the referee until it's continued. The terminal's Ctrl-Z doesn't reach a bot's group, so
// the thinking bot has to be frozen here, or it would think for free.
fn pause(edit thinker: Bot) {
  _ = thinker.freeze()  // A refusal is only ruled on after a move.
  own_pid = Process.pid()
  if own_pid > 1 { _ = ProcessControl.signal(own_pid, :stop) }  // A container's init can't stop.

  // The turn goes on, since its answer may be in the pipe. If not, `check` excuses the death.
  if thinker.was_harmed() { thinker.start_killing() } else { thinker.thaw() }
}

pub fn Seats.last_words(edit self, side: Side) -> Text {
  if edit @seats[Int(side)].bot is some(launched) { launched.last_words() } else { "" }
}

// Kills both bots, and all that they started.
pub fn Seats.clear(edit self) {
  for edit seat in @seats { seat.vacate() }
  @orphans.kill_all()
}
