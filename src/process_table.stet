// Reads the machine's processes from /proc.
import io
import unix
import ./signals { SignalState }

// `:held` is an uninterruptible wait in the kernel, as a parent's is during vfork. Such a process
// can't stop yet, but once it has been sent SIGSTOP it won't run any more of its own code.
pub type State = running | held | stopped | dead

// `pid` and `start_time` together name one process, even after its pid has been reused.
pub data Entry { pid: Int, start_time: Int, parent: Int, state: State, threads: u32 }

table state_of(letter: Str) -> State {
  "D"        => :held
  "T" or "t" => :stopped
  "Z" or "X" => :dead
  else       => :running
}

// The kernel's PF_EXITING and PF_SIGNALED. A thread that has either is as good as dead, though it
// may still be shown as running or held.
const dying_flags = 0x4 | 0x400

fn parse_stat(stat: [u8]) -> Entry? {
  // The second field is a name in parentheses. A process can put anything there, even ") T 1".
  text = stat.utf8_lossy()
  fields = (try text.cut_last(')').1).words().list()
  flags = try fields.get(6)?.to_int()
  entry = Entry {
    pid: try text.cut(' ').0.to_int(),
    state: if (flags & dying_flags) != 0 { :dead } else { state_of(try fields.get(0)) },
    parent: try fields.get(1)?.to_int(),
    threads: try u32.of(try fields.get(17)?.to_int()),
    start_time: try fields.get(19)?.to_int(),
  }

  // Init must never be taken for a bot's helper, and signaled.
  if entry.pid > 1 or (entry.pid == 1 and entry.parent == 0) { entry } else { none }
}

// Whether a failure only means that the process has gone, or is another user's and hidden. ESRCH is
// for one that goes during the call.
fn is_out_of_sight(failure: io.Error) -> Bool {
  failure.reason is :missing | :denied or FileInfo.take_cause(failure.reason)?.name() == "ESRCH"
}

fn read_file(folder: Path, name: Str) -> List<u8>? {
  io.read("{folder}/{name}") catch e {
    if is_out_of_sight(e) { none } else { fail e }
  }
}

fn read_entry(folder: Path) -> Entry? {
  stat = try read_file(folder, "stat")
  parse_stat(stat) else fail io.error(folder, :invalid)
}

// Enough for any ordinary machine to hold still for one listing.
const max_listings = 10

// Returns every process by its pid. The states are those of their first threads.
pub fn snapshot() -> Map<Int, Entry> {
  var table = Map<Int, Entry>(), seen = Set<Int>()

  // A process may fork and exit between the listing and the read, so list again for its child.
  for _ in 0..max_listings {
    fresh =
      io.list_names("/proc").filter_map(name => name.to_int()).filter(pid => not seen.has(pid))
    if fresh.is_empty() { break }
    seen.extend(fresh)

    // Whoever's parent has exited since it was read now has another one.
    for pid in fresh { refresh(edit table, pid) }
    for orphan in table.values().filter(entry => not table.has(entry.parent)) {
      refresh(edit table, orphan.pid)
    }
  }

  table
}

fn refresh(edit table: Map<Int, Entry>, pid: Int) {
  if read_entry("/proc/{pid}") is some(entry) { table[pid] = entry } else { table.swap_remove(pid) }
}

// Returns the folders that describe the process's threads. There are none if it has gone.
fn Entry.thread_folders(self) -> List<Path> {
  folder: Path = "/proc/{@pid}"
  if @threads <= 1 { return [folder] }
  names = io.list_names("{folder}/task") catch e {
    if not is_out_of_sight(e) { fail e }
    return []
  }

  names.map(name => "{folder}/task/{name}")
}

// Returns the state of a whole process. Its first thread may stop or exit before the others do.
pub fn Entry.overall_state(self) -> State {
  if @threads <= 1 { return @state }
  states = @thread_folders().filter_map(folder => read_entry(folder)?.state)
  for state in State.all {
    if states.has(state) { return state }
  }

  :dead
}

pub fn Entry.has_died(self) -> Bool {
  now = read_entry("/proc/{@pid}") else return true
  now.start_time != @start_time or now.overall_state() is :dead
}

// Returns none if the process has died.
pub fn Entry.signal_state(self) -> SignalState? {
  var pending: u64 = 0, handled: u64 = 0

  // A signal that's sent to one thread only shows there, but can end them all.
  for folder in @thread_folders() {
    status = (read_file(folder, "status") else continue).utf8_lossy()
    pending |= read_masks(status, ["ShdPnd", "SigPnd"]) else fail io.error(folder, :invalid)
    handled |= read_masks(status, ["SigCgt", "SigBlk"]) else fail io.error(folder, :invalid)
  }

  if @has_died() { return none }
  SignalState { pending: signals.from_mask(pending), handled: signals.from_mask(handled) }
}

// Returns the union of the masks that have these labels.
fn read_masks(status: Str, labels: [Str]) -> u64? {
  var union: u64 = 0
  for label in labels {
    digits = try status.cut_text("\n{label}:").1?.words().first()
    union |= try digits.bytes.parse_digits_u64(16)
  }

  union
}

// Returns all the processes below `ancestor`, with each parent before its children.
pub fn descendants(table: Map<Int, Entry>, ancestor: Int) -> List<Entry> {
  var children = Map<Int, List<Entry>>()
  for _, entry in table { children.get_or_insert(entry.parent, []).push(entry) }

  var found = children.swap_remove(ancestor) else [], next = 0
  while next < found.size {
    if children.swap_remove(found[next].pid) is some(below) { found.append(below) }
    next += 1
  }

  found
}
