// What it means when a frozen process turns out to have been sent a signal.

// Linux's signal numbers.
pub type Signal = Int where 1 <= it <= 64

// `pending` are waiting for a process or one of its threads. `handled` are those that it catches or
// blocks. They may still end it: a handler can exit, and a shell is often frozen in a moment when
// it blocks them all.
pub data SignalState { pending: List<Signal>, handled: List<Signal> }

// Reads a mask from /proc, which has bit 0 for signal 1.
pub fn from_mask(mask: u64) -> List<Signal> {
  var signals = List<Signal>()
  for bit in 0..64 {
    if ((mask >> bit) & 1) == 1 { signals.push(bit + 1) }
  }

  signals
}

// `:maybe_own` is for those that a bot's own timers and files raise too. /proc doesn't show who
// sent a signal.
type Kind = routine | maybe_own | hostile

table kind_of(signal: Signal) -> Kind {
  17..=22                        => :routine    // SIGCHLD and job control, as in any freeze
  14 or 23 or 26..=29 or 32..=64 => :maybe_own  // timers, I/O, SIGWINCH and the real-time signals
  else                           => :hostile
}

const sigstop = 19

// A SIGSTOP that's sent to a process that has already stopped works as a seal. It stays pending
// until a SIGCONT discards it.
pub fn is_seal_broken(frozen: SignalState, now: SignalState) -> Bool {
  frozen.pending.has(sigstop) and not now.pending.has(sigstop)
}

// A process that's `:at_risk` can be woken, but isn't to blame if it then dies.
pub type Condition = untouched | at_risk | harmed

// Judges the signals that have come since a process was frozen.
pub fn condition(frozen: SignalState, now: SignalState) -> Condition {
  // No signal is overlooked, except SIGCHLD and job control, which can't end a process. Nor is it
  // woken to one that it has no way to survive.
  claim every signal in now.pending {
    if not frozen.pending.has(signal) and signal is not 17..=22 {
      result is not :untouched and (now.handled.has(signal) or result is :harmed)
    }
  }

  // What it had sent itself before is no excuse, and it isn't replaced for handling its own timer.
  claim if every signal in now.pending { frozen.pending.has(signal) or signal is 17..=22 } {
    result is :untouched
  }

  claim if every signal in now.pending {
    signal is 17..=22 or (signal is 14 | 26 | 27 | 32..=64 and now.handled.has(signal))
  } {
    result is not :harmed
  }

  arrived =
    now.pending.filter(signal => not frozen.pending.has(signal) and kind_of(signal) is not :routine)
  if arrived.is_empty() { return :untouched }
  may_survive = arrived.all(signal => kind_of(signal) is :maybe_own and now.handled.has(signal))
  if may_survive { :at_risk } else { :harmed }
}
