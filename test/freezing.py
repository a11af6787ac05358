#!/usr/bin/env python3
"""Nothing of a bot's runs while its opponent thinks, and nobody pays for time spent frozen."""
import re
import sys
from pathlib import Path

from club import Evening, expect_equal, write_bot, write_python_bot

# Each helper keeps adding to a file of its own in beats/.
Path("beats").mkdir()
write_bot("beat", 'while :; do echo >> "beats/$1"; $2; done')
Path("threads.py").write_text("""
import ctypes, threading, time
def beat():
    while True:
        with open("beats/thread", "a") as file: file.write(".")
        time.sleep(0.001)
threading.Thread(target=beat).start()
ctypes.CDLL(None).pthread_exit(None)  # The process now looks like a zombie.
""")

# It only answers once every helper has run during this turn, which shows that they were thawed.
write_bot("busy", f"""
./beat in_group "sleep 0.001" &
setsid ./beat own_session "sleep 0.001" &
(setsid ./beat orphan /bin/true &)
setsid ./beat thawer "kill -CONT -$$" &
setsid {sys.executable} threads.py &
while ask; do
  rm -f beats/*
  until [ "$(ls beats | wc -l)" = 5 ]; do sleep 0.005; done
  answer
done
""")

# It dies if any of those helpers runs during its own turn.
write_bot("witness", """
while ask; do
  rm -f beats/*
  sleep 0.1
  [ -z "$(ls beats)" ] || exit 9
  answer
done
""")
verdicts = Evening("busy", "witness", "--clock", "20s").finish()
expect_equal(verdicts, ["witness wins 36-12", "busy wins 36-12"])

# Turns 3 and 6 are South's, so as North `quick` is frozen for a second at a time.
write_bot("quick", "play")
write_bot("slow", 'while ask; do [ "$turn" = 3 ] || [ "$turn" = 6 ] && sleep 1; answer; done')
evening = Evening("slow", "quick")
expect_equal(evening.finish(), ["quick wins 36-12", "slow wins 36-12"])
charges = re.findall(r"\. (\w+) sows.*charged ([\d.]+)s", evening.replay(1))
assert sum(float(time) for name, time in charges if name == "quick") < 0.5, charges
assert sum(float(time) for name, time in charges if name == "slow") > 1.5, charges

write_bot("crowd", "for _ in $(seq 500); do sleep 100 & done; play")
write_python_bot("weaver", """
import threading
for _ in range(500): threading.Thread(target=time.sleep, args=[100]).start()
play()
""")
write_python_bot("sloven", """
for _ in range(500):
    pid = os.fork() or os._exit(0)
    os.waitid(os.P_PID, pid, os.WEXITED | os.WNOWAIT)  # This leaves it a zombie.
play()
""")
for name in ["crowd", "weaver", "sloven"]:
    expect_equal(
        Evening(name, "quick", "--clock", "20s").finish(),
        [f"quick wins by forfeit, as {name} had over 500 processes and threads"] * 2,
    )

# Whatever holds a pid counts once, so a bot may have 499 of them besides itself.
HOLDERS = """
import threading
def process(): os.fork() or signal.pause()
def zombie(): os.waitid(os.P_PID, os.fork() or os._exit(0), os.WEXITED | os.WNOWAIT)
def thread(): threading.Thread(target=time.sleep, args=[100]).start()
"""
for count, verdict in [
    (499, "quick wins 36-12"),
    (500, "quick wins by forfeit, as hoarder had over 500 processes and threads"),
]:
    for processes, zombies in [(count, 0), (0, count), (0, 0), (150, 150)]:
        write_python_bot("hoarder", HOLDERS + f"""
for _ in range({processes}): process()
for _ in range({zombies}): zombie()
for _ in range({count - processes - zombies}): thread()
play()
""")
        first_game = Evening("hoarder", "quick", "--clock", "20s").finish()[0]
        expect_equal((processes, zombies, first_game), (processes, zombies, verdict))
