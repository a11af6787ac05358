#!/usr/bin/env python3
"""An opponent gains nothing by signaling a frozen bot, its helper or its watcher."""
import os
import resource
from pathlib import Path
from signal import (
    SIGALRM, SIGCHLD, SIGINT, SIGKILL, SIGQUIT, SIGRTMIN, SIGSTOP, SIGTERM, SIGTSTP, SIGTTIN,
    SIGTTOU, SIGURG, SIGVTALRM, SIGWINCH, SIGXCPU,
)

from club import Evening, expect_no_gain, write_bot, write_python_bot

resource.setrlimit(resource.RLIMIT_CORE, (0, 0))

EVERY_SIGNAL = set(range(1, 65))
HARMFUL = EVERY_SIGNAL - {SIGCHLD, SIGSTOP, SIGTSTP, SIGTTIN, SIGTTOU, SIGURG, SIGWINCH}

# Its last move as South has no newline, so that only counts if its exit is still noticed.
write_bot("victim", """
sleep 100 &
until read -r name < /proc/$!/comm && [ "$name" = sleep ]; do :; done
echo $$ > bot; echo $! > helper; echo $PPID > watcher
while ask && [ "$turn" != 10 ]; do answer; done
kill -KILL $!; printf %s "$(answer)"
""")
for target, harmful in [
    ("bot", HARMFUL),
    ("helper", HARMFUL - {SIGINT, SIGQUIT}),  # A shell has its background jobs ignore these.
    ("watcher", {SIGKILL}),
]:
    for number in EVERY_SIGNAL:
        expect_no_gain(f"kill -{number} $(cat {target})", number in harmful)

# A signal can be sent to a single thread.
write_python_bot("victim", """
import threading
thread = threading.Thread(target=time.sleep, args=[100])
thread.start()
with open("thread", "w") as file: print(os.getpid(), thread.native_id, file=file)
play()
""")
write_python_bot("tgkill", "import ctypes; ctypes.CDLL(None).tgkill(*map(int, sys.argv[1:]))")
for number in [SIGTERM, SIGALRM, SIGRTMIN]:
    expect_no_gain(f"./tgkill $(cat thread) {number:d}", True)

# A process that's starting another can't be stopped, but is held in the kernel until that's done.
# This one stays there, since nobody writes to the pipe that its child opens.
os.mkfifo("fifo")
write_python_bot("spawner", """
os.posix_spawn("/bin/true", ["true"], {}, file_actions=[(os.POSIX_SPAWN_OPEN, 0, "fifo", 0, 0)])
""")
write_bot("victim", """
./spawner &
echo $! > helper
until grep -q ') D' /proc/$!/stat; do sleep 0.01; done
play
""")
expect_no_gain(":", False)
for number in [SIGKILL, SIGTERM]:
    expect_no_gain(f"kill -{number:d} $(cat helper)", True)

# Catching a signal doesn't mean surviving it. Bash catches these to run its trap, and then dies.
write_bot("victim", "echo $$ > bot; trap : EXIT; play")
Path("victim").write_text(Path("victim").read_text().replace("/bin/sh", "/usr/bin/env bash"))
for number in [SIGALRM, SIGVTALRM, SIGXCPU]:
    expect_no_gain(f"kill -{number:d} $(cat bot)", True)

write_bot("victim", "echo $$ > bot; trap 'exit 1' ALRM WINCH RTMIN; play")
for number in [SIGALRM, SIGWINCH, SIGRTMIN]:
    expect_no_gain(f"kill -{number:d} $(cat bot)", True)

# Here it's a helper that dies of it, and its bot then plays illegally.
write_bot("victim", """
(trap 'exit 1' ALRM; read -r pid _ < /proc/self/stat; echo $pid > helper; play)
echo move
sleep 100
""")
expect_no_gain("kill -ALRM $(cat helper)", True)

# The signal may be blocked for some turns. The victim's next ones are 6 and 8.
BLOCK = "signal.pthread_sigmask(signal.SIG_BLOCK, [signal.SIGALRM])\n"
write_python_bot("victim", BLOCK + """
with open("bot", "w") as file: print(os.getpid(), file=file)
while True:
    turn, pit = ask()
    if turn == 8: signal.pthread_sigmask(signal.SIG_SETMASK, [])
    answer(turn, pit)
""")
expect_no_gain("kill -ALRM $(cat bot)", True, turn=8)

# A bot's own timer goes off while it's frozen. That's only a reason to launch it again if it would
# die of it.
TIMER = "signal.setitimer(signal.ITIMER_REAL, 0.02, 0.02)\n"
CATCH = "signal.signal(signal.SIGALRM, lambda *_: None)\n"
for handling in [CATCH, BLOCK]:
    write_python_bot("victim", handling + TIMER + "play()")
    expect_no_gain("sleep 0.1", False)

# Nor does its timer excuse a fault that it lives through.
write_bot("slow", "while ask; do sleep 0.1; answer; done")
for fault, reason in [("answer(0, 0)", "played illegally"), ("pass", "ran out of time")]:
    write_python_bot("timed", CATCH + TIMER + f"answer(*ask()); ask(); {fault}; time.sleep(100)")
    evening = Evening("timed", "slow", "--clock", "1s", "--startup", "10s")
    for verdict in evening.finish():
        assert verdict.startswith(f"slow wins by forfeit, as timed {reason}"), verdict
    assert "launched again" not in evening.replay(1) + evening.replay(2)

# A signal that it had waiting before it was frozen doesn't earn it a fresh start.
write_python_bot("victim", """
signal.pthread_sigmask(signal.SIG_BLOCK, [signal.SIGTERM])
os.kill(os.getpid(), signal.SIGTERM)
play()
""")
expect_no_gain(":", False)
