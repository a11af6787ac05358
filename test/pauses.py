#!/usr/bin/env python3
"""Suspending the referee for longer than a bot's whole clock costs the bot nothing."""
import time
from pathlib import Path
from signal import SIGCONT, SIGSTOP, SIGTERM, SIGTSTP

from club import Evening, expect_equal, processes, state, wait_until, write_bot, write_python_bot

write_bot("plain", "play")
write_bot("waiter", """
(setsid sleep 100 &)
touch thinking
until [ -e go ]; do sleep 0.01; done
play
""")


def suspended_by(signal):
    for name in ["thinking", "go"]:
        Path(name).unlink(missing_ok=True)
    evening = Evening("plain", "waiter", "--clock", "2s", "--startup", "0s")
    wait_until(Path("thinking").exists)
    evening.process.send_signal(signal)
    wait_until(lambda: state(evening.process.pid) == "T")
    return evening


for signal in [SIGTSTP, SIGSTOP]:
    evening = suspended_by(signal)
    if signal == SIGTSTP:
        # After Ctrl-Z the thinker is frozen too. A shell is in state D during vfork.
        awake = [pid for pid, letter in processes().items() if letter not in "TD"]
        assert all(b"stet-exec" in Path(f"/proc/{pid}/cmdline").read_bytes() for pid in awake)
    time.sleep(2.5)
    Path("go").touch()
    evening.process.send_signal(SIGCONT)
    expect_equal(evening.finish(), ["waiter wins 36-12", "plain wins 36-12"])

# This is how a shell kills a suspended job.
evening = suspended_by(SIGTSTP)
evening.process.send_signal(SIGTERM)
evening.process.send_signal(SIGCONT)
expect_equal(evening.finish(-SIGTERM), ["unfinished, so it doesn't count"])

# This bot sets itself a time limit for each move, which runs out during the pause.
write_python_bot("watchful", """
while True:
    request = ask()
    signal.alarm(2)
    if not os.path.exists("pondering"):
        open("pondering", "w").close()
        while not os.path.exists("resumed"): time.sleep(0.01)
    signal.alarm(0)
    answer(*request)
""")
evening = Evening("plain", "watchful")
wait_until(Path("pondering").exists)
evening.process.send_signal(SIGTSTP)
wait_until(lambda: state(evening.process.pid) == "T")
time.sleep(2.5)
Path("resumed").touch()
evening.process.send_signal(SIGCONT)
expect_equal(evening.finish(), ["watchful wins 36-12", "plain wins 36-12"])
