"""Helpers for the scripts in this folder, which run the built referee on real processes."""
import os
import re
import signal
import subprocess
import sys
import time
import uuid
from pathlib import Path

SAMPLES = Path(__file__).resolve().parent.parent / "bots"

# Every bot inherits this variable, which tells this script's processes from any others.
MARK = uuid.uuid4().hex

# Shell code for the bots that the tests write. `ask` reads a request, and `answer` plays the first
# legal move.
PRELUDE = """#!/bin/sh
ask() { read -r _ turn clock board || exit; }
answer() {
  pit=1
  for seeds in $board; do [ "$seeds" -gt 0 ] && break; pit=$((pit + 1)); done
  echo "move $turn $pit"
}
play() { while ask; do answer; done; }
"""

# The same in Python, for a bot that needs threads or timers.
PYTHON_PRELUDE = f"""#!{sys.executable} -S
import os, signal, sys, time
def ask():
    _, turn, _, *board = input().split()
    return int(turn), 1 + [seeds != "0" for seeds in board].index(True)
def answer(turn, pit): print("move", turn, pit, flush=True)
def play():
    while True: answer(*ask())
"""


def write_bot(name, code):
    Path(name).write_text(PRELUDE + code + "\n")
    os.chmod(name, 0o755)
    return name


def write_python_bot(name, code):
    Path(name).write_text(PYTHON_PRELUDE + code + "\n")
    os.chmod(name, 0o755)
    return name


def processes():
    """Returns the state letter of each live process that a referee of this script started."""
    found = {}
    for folder in Path("/proc").glob("[0-9]*"):
        try:
            if MARK.encode() in (folder / "environ").read_bytes():
                found[int(folder.name)] = state(folder.name)
        except OSError:
            pass  # It has exited, or is another user's.
    return found


def state(pid):
    return Path(f"/proc/{pid}/stat").read_bytes().rpartition(b") ")[2][:1].decode()


def wait_until(condition):
    deadline = time.monotonic() + 30
    while not condition():
        assert time.monotonic() < deadline, "gave up waiting"
        time.sleep(0.005)


def as_under_a_shell():
    os.setpgrp()
    for number in [signal.SIGHUP, signal.SIGINT, signal.SIGQUIT, signal.SIGTSTP]:
        signal.signal(number, signal.SIG_DFL)


class Evening:
    """One run of the referee."""

    def __init__(self, *arguments):
        self.folder = Path(f"results-{uuid.uuid4().hex}")
        self.process = subprocess.Popen(
            [os.environ["PROGRAM"], "--out", self.folder, *arguments],
            env={**os.environ, "CLUB_TEST": MARK},
            stdout=subprocess.PIPE,
            stderr=subprocess.PIPE,
            text=True,
            preexec_fn=as_under_a_shell,
        )

    def finish(self, code=0):
        """Waits for the end, checks that no bot is left, and returns each game's verdict."""
        try:
            self.output, errors = self.process.communicate(timeout=55)
        finally:
            self.process.kill()
        assert (self.process.returncode, errors) == (code, ""), (self.process.returncode, errors)
        assert not processes(), processes()
        lines = self.output.splitlines()
        return [line.partition(": ")[2] for line in lines if line.startswith("Game ")]

    def replay(self, number):
        return (self.folder / f"game-{number:03}.txt").read_text()


def expect_equal(actual, expected):
    assert actual == expected, f"\n  actual: {actual}\nexpected: {expected}"


def expect_no_gain(attack, is_relaunched, turn=6):
    """Attacks `victim` on turn 5, which is North's, so only in the first game."""
    write_bot("killer", f'while ask; do [ "$turn" != 5 ] || {attack} || exit; answer; done')
    evening = Evening("victim", "killer")
    verdicts = evening.finish()
    relaunches = re.findall(r"(\w+) was killed.*\n(\d+)", evening.replay(1) + evening.replay(2))
    expect_equal((attack, verdicts), (attack, ["killer wins 36-12", "victim wins 36-12"]))
    expect_equal((attack, relaunches), (attack, [("victim", str(turn))] * is_relaunched))
