#!/usr/bin/env python3
"""An opponent gains nothing by signaling a frozen bot, its helper or its watcher."""
import re
import resource
from signal import (
    SIGALRM, SIGCHLD, SIGCONT, SIGINT, SIGKILL, SIGQUIT, SIGRTMIN, SIGSTOP, SIGTERM, SIGTSTP,
    SIGTTIN, SIGTTOU, SIGURG, SIGWINCH,
)

from club import Evening, expect_equal, write_bot, write_python_bot

resource.setrlimit(resource.RLIMIT_CORE, (0, 0))

EVERY_SIGNAL = set(range(1, 65))
FATAL = EVERY_SIGNAL - {SIGCHLD, SIGCONT, SIGSTOP, SIGTSTP, SIGTTIN, SIGTTOU, SIGURG, SIGWINCH}


def expect_no_gain(attack, is_relaunched):
    """The attack comes on turn 5, which is North's, so only in the first game."""
    write_bot("killer", f'while ask; do [ "$turn" = 5 ] && {attack}; answer; done')
    evening = Evening("victim", "killer")
    verdicts = evening.finish()
    relaunches = re.findall(r"(\w+) was killed.*\n(\d+)", evening.replay(1) + evening.replay(2))
    expect_equal(
        (attack, verdicts, relaunches),
        (attack, ["killer wins 36-12", "victim wins 36-12"], [("victim", "6")] * is_relaunched),
    )


write_bot("victim", "sleep 100 & echo $$ > bot; echo $! > helper; echo $PPID > watcher; play")
for target, harmful in [
    ("bot", FATAL),
    ("helper", FATAL - {SIGINT, SIGQUIT}),  # A shell has its background jobs ignore these.
    ("watcher", {SIGKILL}),
]:
    for number in EVERY_SIGNAL:
        expect_no_gain(f"kill -{number} $(cat {target})", number in harmful)

# A signal can be sent to a single thread.
write_python_bot("victim", """
import threading
thread = threading.Thread(target=time.sleep, args=[100])
thread.start()
with open("thread", "w") as file: print(os.getpid(), thread.native_id, file=file)
play()
""")
write_python_bot("tgkill", "import ctypes; ctypes.CDLL(None).tgkill(*map(int, sys.argv[1:]))")
for number in [SIGTERM, SIGALRM, SIGRTMIN]:
    expect_no_gain(f"./tgkill $(cat thread) {number:d}", True)

# A bot's own timer goes off while it's frozen. That's only a reason to launch it again if it would
# die of it.
write_python_bot("victim", """
signal.signal(signal.SIGALRM, lambda *_: None)
signal.setitimer(signal.ITIMER_REAL, 0.02, 0.02)
play()
""")
expect_no_gain("sleep 0.1", False)
