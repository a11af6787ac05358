// What it means when a frozen process turns out to have been sent a signal.

// Linux's signal numbers.
pub type Signal = Int where 1 <= it <= 64

// `pending` are waiting for a process or one of its threads. `handled` are those that it catches.
// Blocking one isn't enough, since a shell is often frozen in a moment when it blocks them all.
pub data SignalState { pending: List<Signal>, handled: List<Signal> }

// Reads a mask from /proc, which has bit 0 for signal 1.
pub fn from_mask(mask: u64) -> List<Signal> {
  var signals = List<Signal>()
  for bit in 0..64 {
    if ((mask >> bit) & 1) == 1 { signals.push(bit + 1) }
  }

  signals
}

// `:maybe_own` is for those that a bot's own timers and files raise too. /proc doesn't show who
// sent a signal.
type Kind = mild | maybe_own | hostile

table kind_of(signal: Signal) -> Kind {
  17..=23 or 28                   => :mild       // SIGCHLD, job control, SIGURG and SIGWINCH
  14 or 26 or 27 or 29 or 32..=64 => :maybe_own  // the timers, SIGIO and the real-time signals
  else                            => :hostile
}

// Whether the process can't be trusted to survive what has come since it was frozen.
pub fn is_harmed(frozen: SignalState, now: SignalState) -> Bool {
  // No signal that would end it is overlooked. signal(7) lists the eight that wouldn't.
  claim every signal in now.pending {
    if not frozen.pending.has(signal)
        and not now.handled.has(signal)
        and signal is not 17..=23 | 28 {
      result
    }
  }

  // It isn't harmed by its own timer or children, or by what it had sent itself before.
  claim if every signal in now.pending {
    frozen.pending.has(signal)
      or signal == 17
      or (signal is 14 | 26 | 27 | 32..=64 and now.handled.has(signal))
  } {
    not result
  }

  now.pending.any(
    signal => not frozen.pending.has(signal) and match kind_of(signal) {
      :mild => false
      :maybe_own => not now.handled.has(signal)
      :hostile => true
    }
  )
}
