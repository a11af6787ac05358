import system { FakeDisk }

fn stat_line(pid: Int, name: Str, letter: Str, parent: Int, threads: Int = 1) -> List<u8> {
  rest = "{pid} 1527 0 -1 4194304 74 22 1 0 0 0 0 0 20 0 {threads} 0 17197 2654208 349\n"
  "{pid} ({name}) {letter} {parent} {rest}".into_bytes()
}

test "a process can't disguise itself by its name" {
  expect parse_stat(stat_line(30, "x) T 1\n(", "R", 20))
    == Entry { pid: 30, start_time: 17197, parent: 20, state: :running, threads: 1 }
  expect parse_stat("30 (x) R 20") is none
}

test "a process that's exiting or dumping core is dead, whatever its letter" {
  stat = stat_line(30, "sh", each("R", "D"), 20).replace("4194304", each("4194308", "4195840"))
  expect parse_stat(stat)?.state == :dead
}

expect parse_stat(stat_line(1, "init", "T", 20)) is none

fn machine() -> FakeDisk {
  var disk = FakeDisk.new()
  for (pid, parent) in [(1, 0), (20, 1), (21, 1), (30, 20), (4, 30), (31, 20), (40, 21)] {
    disk.files["/proc/{pid}/stat"] = stat_line(pid, "sh", "S", parent)
  }

  disk.files["/proc/uptime"] = []
  disk.files["/proc/50/gone"] = []
  disk
}

with Fs, Disk, FileInfo, FileControl = machine()

test "descendants are found at any depth, and nobody else's" {
  table = snapshot()
  expect table.size == 7
  expect descendants(table, 20).map(entry => entry.pid) == [30, 31, 4]
  expect descendants(table, 4).is_empty()
}

fn state_with_threads(first: Str, second: Str) -> State {
  Fs.files["/proc/60/task/60/stat"] = stat_line(60, "java", first, 1, threads: 2)
  Fs.files["/proc/60/task/61/stat"] = stat_line(61, "java", second, 1, threads: 2)
  Entry { pid: 60, start_time: 0, parent: 1, state: state_of(first), threads: 2 }.overall_state()
}

test "a process is running as long as any of its threads is" {
  expect state_with_threads("T", "R") == :running
  expect state_with_threads("Z", "S") == :running
  expect state_with_threads("Z", "T") == :stopped
  expect state_with_threads("Z", "Z") == :dead
}

fn status_with(own: Str, shared: Str, blocked: Str, caught: Str) -> List<u8> {
  masks = "SigPnd:\t{own}\nShdPnd:\t{shared}\nSigBlk:\t{blocked}\nSigIgn:\t2\nSigCgt:\t{caught}\n"
  "Name:\tShdPnd: 4\n{masks}".into_bytes()
}

test "all 64 signals are read, from every thread" {
  _ = state_with_threads("T", "T")
  Fs.files["/proc/60/stat"] = Fs.files["/proc/60/task/60/stat"]
  Fs.files["/proc/60/task/60/status"] = status_with("0", "8000000000000001", "0", "2000")
  Fs.files["/proc/60/task/61/status"] = status_with("4000", "8000000000000001", "80000000", "2000")
  entry = read_entry("/proc/60") else panic("it's there")
  expect entry.signal_state() == SignalState { pending: [1, 15, 64], handled: [14, 32] }

  // This is an earlier process that had the same pid.
  expect Entry { ..entry, start_time: 5 }.signal_state() is none
}
