// One running copy of a member's bot.
import exec
import net
import system
import tasks
import unix
import ./freezer { Family }
import ./game { Fault }
import ./process_table { Entry }
import ./protocol

// Dropping a Bot kills it, along with all that it started.
pub type Bot {
  child: exec.Child,
  input: net.ConnId,
  output: net.ConnId,
  errors: net.ConnId,
  last_errors: List<u8> = [],
  frozen: Family? = none,
  // Its processes that have been thawed with a signal to handle, by pid. They stay here, since one
  // may not get around to that until a later turn.
  at_risk: Map<Int, Entry> = Map(),
}

// How much of the end of a bot's standard error is kept, to explain a forfeit.
const max_error_bytes = 2000

// What a pipe holds, unless it has been resized.
const pipe_bytes = 65536

// How long helpers may outlive a bot that exits. Its last move may be passing through one of them.
const helpers_grace = 250ms

pub type LaunchError = bots_fault(why: Text) | referees_fault(system.FsError)

pub fn Bot.launch(command: exec.Command) -> Bot {
  // A tree is a process group with a watcher. That kills all the bot's descendants when the bot
  // exits or the referee does, even if the referee gets SIGKILL.
  options = exec.Start { input: :pipe, output: :pipe, error: :pipe, group: :tree(helpers_grace) }
  FileInfo.forget_causes()
  child = match exec.start(command, options) {
    :started(started) => started
    :not_runnable =>
      fail LaunchError.bots_fault("it's neither a binary nor a script with a #! line")
    :failed(cause) => fail blame(cause)
  }

  // The bot's pid then names its group until the Bot is dropped. It also keeps the runtime from
  // warning the organizer that helpers were killed, which is routine here.
  Exec.defer_reaping(child, true)
  input = Exec.stream(child, :input) else panic("the input is a pipe")
  output = Exec.stream(child, :output) else panic("the output is a pipe")
  errors = Exec.stream(child, :error) else panic("the error stream is a pipe")
  Bot { child, input, output, errors }
}

fn blame(cause: system.FsError) -> LaunchError {
  if tasks.is_canceled() { return :referees_fault(:canceled) }
  match (cause, FileInfo.take_cause(cause)?.name()) {
    (:missing, _) => :bots_fault("it or its interpreter is missing")
    (:denied, _) => :bots_fault("it isn't executable")
    (_, some("ENOTDIR" | "EISDIR" | "ELOOP" | "ELIBBAD" | "ENAMETOOLONG")) =>
      :bots_fault("its interpreter can't be run")
    (_, some("ETXTBSY")) => :bots_fault("its file is being written")

    // The system refused nothing, but the watcher never reported back. A bot can run before that
    // report, and kill or stop the watcher.
    (:other | :busy, none) => :bots_fault("its parent process was killed or stopped")

    // This is the machine's trouble, such as a lack of pids or memory.
    else => :referees_fault(cause)
  }
}

// Never waits, so a bot that doesn't read can't hold up the referee. A closed or full pipe isn't a
// fault in itself, since the bot's answer may already be on its way.
pub fn Bot.send(self, request: Str) { _ = Net.write_some(@input, request) }

// Appends the output that comes within `wait`. Returns how the bot died, once none is left.
pub fn Bot.listen(edit self, wait: Duration, edit output: List<u8>) -> Fault? {
  // It's only reported dead after a read that followed its end, or a move that's followed at once
  // by an exit could be missed.
  claim if result is not none {
    Exec.has_ended returned true
      and after Exec.has_ended returned _ { Net.read_some called }
      and not any Net.read_some returned outcome { outcome is :ok(count) and count > 0 }
  }

  // Even with no wait, it asks the pipe for a whole turn's output.
  claim any Net.read_some(pipe, _, limit) returned _ { pipe == old @output and limit >= 4096 }

  had_ended = Exec.has_ended(@child)
  if Net.read_some(@output, edit output, protocol.max_turn_bytes) is :ok(count) and count > 0 {
    return none
  }

  if had_ended { return @cause_of_death() }

  // Standard error is read too, or a bot that logs a lot would block there on its own time.
  (_, errors) = tasks.limit_waits(wait, () => {
    tasks.race(() => @wait_for_output(edit output), () => @wait_for_errors())
  })

  @keep_errors(errors)
  none
}

fn Bot.wait_for_output(self, edit output: List<u8>) {
  if Net.read(@output, edit output, protocol.max_turn_bytes) is :closed | :malformed {
    _ = Exec.wait_without_reaping(@child)
  }
}

fn Bot.wait_for_errors(self) -> List<u8> {
  var errors = List<u8>()
  if Net.read(@errors, edit errors, pipe_bytes) is :closed | :malformed { _ = tasks.sleep(forever) }
  errors
}

fn Bot.keep_errors(edit self, errors: [u8]) {
  @last_errors = copy (@last_errors + errors).last_items(max_error_bytes)
}

// Returns the end of what the bot has written to standard error.
pub fn Bot.last_words(edit self) -> Text {
  var rest = List<u8>()
  while Net.read_some(@errors, edit rest, pipe_bytes - rest.size) is :ok(count) and count > 0 {}
  @keep_errors(rest)
  @last_errors.utf8_lossy()
}

// Returns none if the task was canceled.
fn Bot.cause_of_death(self) -> Fault? {
  match exec.wait_for_end(@child) {
    :exited(code) => :exited(code)
    :killed(signal) => :killed(signal)
    :timed_out => none
    :gone => panic("reaping is deferred")
  }
}

// Returns a fault if the bot can't be frozen. One that has exited is only judged on its next turn,
// which may never come.
pub fn Bot.freeze(edit self) -> Fault? {
  match freezer.freeze(@child) {
    :frozen(family) => @frozen = family
    :exited => {}
    :refused(family, fault) => {
      @frozen = family
      return fault
    }
  }

  none
}

// Whether it has lost a process, or may be about to, by what was done to it while it was frozen.
pub fn Bot.was_harmed(edit self) -> Bool {
  if @at_risk.any((_, member) => member.has_died()) { return true }
  family = @frozen else return false
  :can_wake(at_risk) = family.inspect() else return true
  for member in at_risk { @at_risk[member.pid] = member }
  false
}

// Does nothing on an extra turn, since the bot is still awake.
pub fn Bot.thaw(edit self) {
  if @frozen.take() is some(family) { family.thaw() }
}

// SIGKILL works on a frozen process too, so a bot never runs again after its last turn.
pub fn Bot.start_killing(self) { _ = Exec.signal(@child, :kill, true) }

pub fn Bot.kill(take self) {
  @start_killing()
  _ = tasks.uncanceled(5s, () => exec.wait_for_end(@child))
}
