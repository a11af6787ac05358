// Freezes and thaws a bot with all its helpers, including those that have left its process group.
import exec
import io
import tasks
import unix
import ./game { Fault }
import ./process_table { Entry }
import ./signals { SignalState }

// Frozen processes and zombies still use up the machine's pids, and the opponent needs some too.
pub const max_threads = 500

// A stop takes effect only when the process is next scheduled, so allow a busy machine about 5 s.
const max_attempts = 500

// The processes that were frozen, with each parent before its children. `when_frozen` has the
// signals that each one had then, by its pid. `watcher` is the bot's parent, which isn't frozen.
pub type Family { members: List<Entry>, when_frozen: Map<Int, SignalState>, watcher: Entry? }

// After `:refused`, some of the family may be frozen.
pub type Freezing = frozen(Family) | exited | refused(Family, Fault)

// Returns only once it has seen that nothing of the bot's can run. `bot` has to be a tree.
pub fn freeze(bot: exec.Child) -> Freezing {
  // This stops the whole group at once. It fails only if the bot has exited.
  _ = Exec.signal(bot, :stop, true)

  var signaled = Set<(Int, Int)>(), members = List<Entry>(), watcher: Entry? = none
  for attempt in 0..max_attempts {
    if Exec.has_ended(bot) { return :exited }
    leader = Exec.pid(bot)
    table = process_table.snapshot()
    watcher = watcher_of(leader, table)
    all = if watcher is some(parent) { process_table.descendants(table, parent.pid) } else { [] }
    members = live_ones(all)
    if all.sum(entry => entry.threads) > max_threads {
      return :refused(Family.of(members, watcher), :too_many_helpers)
    }

    // A bot that's exiting is waited for, since its helpers are only gone once it has ended.
    var is_settled = members.any(member => member.pid == leader)
    for member in members {
      // One that's still running may have forked, or thawed another, so look again afterward.
      if signaled.add((member.pid, member.start_time)) or member.state is :running {
        is_settled = false
      }

      send(member, :stop)  // If it has stopped already, this is the seal that `inspect` looks for.
    }

    if is_settled { return :frozen(Family.of(members, watcher)) }
    if tasks.sleep(min(attempt * 1ms, 10ms)) is not :woke { fail io.error("/proc", :canceled) }
  }

  :refused(Family.of(members, watcher), :would_not_freeze)
}

fn Family.of(take members: List<Entry>, watcher: Entry?) -> Family {
  var when_frozen = Map<Int, SignalState>()
  for member in members {
    if member.signal_state() is some(state) { when_frozen[member.pid] = state }
  }

  Family { members, when_frozen, watcher }
}

// `:can_wake` lists those that have a signal waiting which they may or may not survive.
pub type Inspection = harmed | can_wake(at_risk: List<Entry>)

// Looks for any that was killed or continued while it was frozen, or will die of a signal that came
// meanwhile. A frozen bot can't have done that, so it was the opponent, say, or the kernel's need
// for memory.
pub fn Family.inspect(self) -> Inspection {
  var at_risk = List<Entry>()
  for member in @members {
    frozen = @when_frozen.get(member.pid) else continue
    now = member.signal_state() else return :harmed

    // One that has run may have handled any signal. A held one uses up its SIGSTOP when it stops.
    if member.state is :stopped and signals.is_seal_broken(frozen, now) { return :harmed }
    match signals.condition(frozen, now) {
      :untouched => {}
      :at_risk => at_risk.push(member)
      :harmed => return :harmed
    }
  }

  :can_wake(at_risk)
}

pub fn Family.thaw(self) {
  // If the opponent has stopped the watcher, it wouldn't report the bot's exit.
  if @watcher is some(parent) { send(parent, :cont) }

  // Children go first, so that no parent sees one of them stopped.
  for member in reverse @members { send(member, :cont) }
}

// All the bot's processes are below its parent, the tree's watcher, which adopts any that are
// orphaned.
fn watcher_of(leader: Int, table: Map<Int, Entry>) -> Entry? {
  parent = try table.get(try table.get(leader)?.parent)

  // If the watcher was killed, the bot has another parent, whose other children aren't the bot's.
  if parent.parent == Process.pid() { parent } else { none }
}

fn live_ones(entries: [Entry]) -> List<Entry> {
  entries
    .map(entry => Entry { ..entry, state: entry.overall_state() })
    .filter(entry => entry.state is not :dead)
}

// A failure needs no handling. Either the process has gone, or the next look finds it running.
fn send(member: Entry, signal: unix.SignalKind) {
  _ = ProcessControl.signal_exact(member.pid, member.start_time, signal)
}
