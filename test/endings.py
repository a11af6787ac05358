#!/usr/bin/env python3
"""However the evening ends, no bot is left running or frozen."""
import ctypes
import os
import random
import subprocess
import time
from pathlib import Path
from signal import SIGHUP, SIGINT, SIGKILL, SIGQUIT, SIGTERM

from club import Evening, expect_equal, processes, wait_until, write_bot

STUBBORN = """
trap '' HUP INT TERM QUIT
sleep 100 &
(setsid sleep 100 &)
"""
write_bot("first", STUBBORN + "play")
write_bot("second", STUBBORN + "play")
write_bot("thinker", STUBBORN + "touch thinking; sleep 100")


# Whatever outlives a referee becomes this script's child.
PR_SET_CHILD_SUBREAPER = 36
assert ctypes.CDLL(None).prctl(PR_SET_CHILD_SUBREAPER, 1, 0, 0, 0) == 0


def has_no_children():
    try:
        os.waitpid(-1, os.WNOHANG)
    except ChildProcessError:
        return True
    return False


def wait_for_watchers(evening):
    """After SIGKILL, it's the bots' watchers that clean up. `processes` can't tell when they're
    done, as it misses a process that's in the middle of exec."""
    evening.process.wait()
    wait_until(has_no_children)


def evening_in_mid_game():
    """One bot is frozen, the other is thinking, and both have helpers."""
    Path("thinking").unlink(missing_ok=True)
    evening = Evening("first", "thinker", "--clock", "100s")
    wait_until(Path("thinking").exists)
    assert list(processes().values()).count("T") >= 3, processes()
    return evening


# A terminal signals the whole foreground group.
for signal in [SIGINT, SIGTERM, SIGHUP, SIGQUIT]:
    evening = evening_in_mid_game()
    os.killpg(evening.process.pid, signal)
    expect_equal(evening.finish(-signal), ["unfinished, so it doesn't count"])
    assert "1. first sows pit 1" in evening.replay(1)

evening = evening_in_mid_game()
os.killpg(evening.process.pid, SIGKILL)
wait_for_watchers(evening)
evening.finish(-SIGKILL)

# The signal may come during a launch, a freeze or a save. It never causes a forfeit.
for attempt in range(40):
    evening = Evening("first", "second", "thinker", "--clock", "100s")
    wait_until(lambda: len(processes()) > 1)
    time.sleep(random.uniform(0, 0.1))
    signal = [SIGINT, SIGKILL][attempt % 2]
    os.killpg(evening.process.pid, signal)
    if signal == SIGKILL:
        wait_for_watchers(evening)
    assert "forfeit" not in " ".join(evening.finish(-signal)), evening.output

# A bot that kills or stops its parent can't get its helpers out of reach.
write_bot("parricide", STUBBORN + "ask; kill -KILL $PPID; sleep 100")
expect_equal(
    Evening("parricide", "first").finish(),
    ["first wins by forfeit, as parricide died (SIGKILL)"] * 2,
)
write_bot("stopper", STUBBORN + "ask; kill -STOP $PPID; answer; play")
expect_equal(Evening("stopper", "first").finish(), ["first wins 36-12", "stopper wins 36-12"])

# Without waiting for a request, the kill races with the launch. The bot forfeits either way.
write_bot("hasty", "kill -KILL $PPID; sleep 100")
for _ in range(20):
    for verdict in Evening("hasty", "first").finish():
        assert verdict.removeprefix("first wins by forfeit, as hasty ") in [
            "died (SIGKILL)",
            "couldn't be launched (its parent process was killed or stopped)",
        ], verdict

# The shell's tee is a child of the referee's too, but isn't a bot's.
subprocess.run(["bash", "-c", 'exec "$PROGRAM" first second > >(tee log)'], stdout=subprocess.PIPE)
assert "Standings after 2 of 2" in Path("log").read_text()
