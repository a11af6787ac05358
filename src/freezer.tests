// The fake /proc never changes, so these cover states that a real test can't hold a process in.
import exec { FakeChildren, FakeExec, FakeStreams, Script, Scripts }
import system { FakeDisk }
import unix { Children, FakeProcess }

with Exec, Scripts = FakeExec.new(),
  Net = FakeStreams.new(),
  Children = FakeChildren.new(),
  Process, ProcessControl = FakeProcess.new(),
  Fs, Disk, FileInfo, FileControl = FakeDisk.new()

fn add_process(pid: Int, letter: Str, parent: Int) {
  Fs.files["/proc/{pid}/stat"] = "{pid} (sh) {letter} {parent}{" 1".repeat(18)}".into_bytes()
}

// Freezes a bot that has one helper. Pid 20 is its watcher, and 40 is the opponent's.
fn freeze_with(bot_state: Str, helper_state: Str, bot_parent: Int = 20) -> Freezing {
  Exec.register("bot", Script { steps: [:sleep(1h)] })
  :started(bot) = exec.start("bot") else panic("it's registered")
  add_process(Process.pid(), "R", 1)
  add_process(20, "S", Process.pid())
  add_process(40, "S", Process.pid())
  add_process(41, "T", 40)
  add_process(Exec.pid(bot), bot_state, bot_parent)
  add_process(30, helper_state, 20)
  freeze(bot)
}

fn signaled_pids() -> Set<Int> {
  Set.of(ProcessControl.signal_exact.calls.map(call => call.args.pid))
}

test "a helper that's held in the kernel counts as frozen, once it has been signaled" {
  expect freeze_with("T", "D") is :frozen(_)
  expect signaled_pids() == Set.of([30, unix.first_child_pid])
}

fn set_pending(pid: Int, mask: Str) {
  Fs.files["/proc/{pid}/status"] =
    "\nSigPnd:\t0\nShdPnd:\t{mask}\nSigBlk:\t0\nSigCgt:\t0\n".into_bytes()
}

test "a helper that loses its SIGSTOP has been continued, unless it had yet to stop" {
  state = each("T", "D")
  set_pending(30, "40000")
  :frozen(family) = freeze_with("T", state) else panic("nothing is running")
  expect family.inspect() is :can_wake(_)
  set_pending(30, "0")
  expect (family.inspect() is :harmed) == (state == "T")
}

test "a helper that keeps running forfeits the game" {
  expect freeze_with("T", "R") is :refused(_, :would_not_freeze)
}

test "nothing else is signaled when the bot's watcher has gone" {
  _ = freeze_with("S", "S", bot_parent: Process.pid())
  expect signaled_pids().is_empty()
}
