#!/usr/bin/env python3
"""An opponent gains nothing by thawing a frozen bot, so that a signal reaches it at once."""
from club import expect_no_gain, write_python_bot

# A bot that's continued gets the signal at once, and may still be tidying up when its turn comes.
write_python_bot("victim", """
with open("bot", "w") as file: print(os.getpid(), file=file)
try: play()
finally: time.sleep(0.5)
""")
expect_no_gain("(kill -INT $(cat bot) && kill -CONT $(cat bot) && sleep 0.05)", True)

# Whatever a signal makes it do while it's let run isn't held against it, even if it's then stopped
# again. This one answers illegally.
write_python_bot("victim", """
for number in signal.valid_signals() - {signal.SIGKILL, signal.SIGSTOP, signal.SIGCONT}:
    signal.signal(number, lambda *_: os.write(1, b"move\\n"))
with open("bot", "w") as file: print(os.getpid(), file=file)
play()
""")
for number in range(1, 65):
    for signals in [f"{number} CONT", f"{number} CONT STOP"]:
        attack = f"for s in {signals}; do kill -$s $(cat bot); sleep 0.02; done"
        expect_no_gain(attack, True)
