# Notes

## Open questions
- **What is a "winning move"?** A bot with 25 of the 48 seeds can't be caught, and could argue that
  it had won before it exited. So the house rules end the game there, with the usual sweep.
- **Must the referee withstand a deliberate attack?** Bots run as the organizer's user, so one can
  signal the referee, edit its files, write to the opponent's pipe through /proc, or thaw itself by
  a timer and hide that it did. We take "misbehavior" to mean bugs and cheap tricks, and don't
  sandbox.
- **Whose signal was it?** A bot that catches SIGALRM may get one while frozen from its own timer or
  from its opponent, and /proc doesn't say which. If it dies afterward, rule 3 wins over rule 5, and
  it's launched again. So a bot whose timer goes off while it's frozen can be excused a real crash,
  and one that crashes on purpose gets its thinking time back each time. If it lives, it answers for
  whatever its handler makes it do. The alternative is a limit on excuses, which an opponent could
  use up.
- **Who pays when a bot overloads the machine?** The referee can't tell its helpers' load from any
  other hold-up, so a bot with many busy helpers is charged up to about a tenth less than it took.
  The alternative is to charge for hold-ups, including those that aren't the bot's doing.

## Rules that must always hold
1. Sowing, captures, extra turns and the final sweep are scored by the house rules, and no seed is
   ever lost or made.
2. A legal move that my bot sends in time is played. If it wins the game I've won, whatever my bot
   does next.
3. My clock runs only while my bot is thinking, and I never forfeit for what my opponent did.
4. While my bot thinks, my opponent and all its helpers are frozen.
5. A bot that stalls, floods, plays illegally or dies loses that game and no other. The tournament
   carries on, and the replay says why.
6. I play every other bot once from each side, and the standings add up those games.
7. When the evening ends, however it ends, no bot is left running or frozen.

## Other rules that a user would notice
- A bot that moves and then exits or floods forfeits on its next turn. If the game ends first, or
  its opponent forfeits first, that result stands.
- A last line with no newline counts as an answer once the bot has exited.
- An answer that's in the pipe when the clock runs out counts.
- A bot that closes its output, stops itself or only writes to standard error runs out of time.
- When a bot's first process exits, its helpers have 250 ms to pass on its answer, and are then
  killed. It only counts as having exited once they've gone, and its clock runs until then.
- If the referee itself is held up, as by SIGSTOP, the thinking bot is charged at most 25 ms for it.
- A bot is also launched again if a helper was killed while frozen, or if either was continued or
  got any signal that would end it, even from its own timer. It gets its startup time again.
- Catching a signal such as SIGTERM doesn't prevent that. But a bot is woken as usual if it catches
  or blocks one that its own timers and files can raise: SIGALRM, SIGVTALRM, SIGPROF, SIGIO, SIGURG,
  SIGWINCH or a real-time signal. If that process dies later in the game, the bot is launched again,
  and a turn that it would have forfeited starts over at no charge.
- A pause freezes the thinking bot, so the same goes for a signal that comes then, such as its own
  alarm. Its turn starts over at no charge, unless it had already answered.
- Thawing continues all of a bot's helpers, even one that the bot had stopped itself.
- A child that has exited counts toward the 500 processes and threads until its bot waits for it.
- A bot has about 5 s to come to a stop, which isn't charged to anyone.
- A bot that kills its parent process forfeits. So does one that stops it during the launch, after
  a wait of 30 s.
- Bots inherit the referee's working folder and environment.
- The referee exits with 2 before any game if a bot's file is missing or isn't executable, two bots
  have the same name, or the results folder isn't empty or is in use by another referee.
- Trouble that's the referee's own, such as a full disk, no free pids or a process that won't die,
  stops the evening with exit code 1. Nobody forfeits for it.
- SIGTERM, SIGHUP and SIGQUIT end the evening as Ctrl-C does. The referee prints the standings so
  far, and then ends by that signal. An evening can't be resumed.
