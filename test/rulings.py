#!/usr/bin/env python3
"""Rulings that turn on what real pipes and processes do."""
from pathlib import Path

from club import Evening, expect_equal, write_bot

plain = write_bot("plain", "play")


def verdicts(code, *options):
    return Evening(write_bot("odd", code), plain, *options).finish()


# With the first legal move on both sides, South ends the game at turn 10 and loses.
CLEAN = ["plain wins 36-12", "odd wins 36-12"]
expect_equal(verdicts("play"), CLEAN)

# As South against `plain`, these moves and then pit 4 win. As North it plays plainly.
WINNER = """
ask
[ "$turn" = 1 ] || { answer; play; }
for pit in 1 2 4 3 5 6; do echo "move $turn $pit"; ask; done
"""
ENDINGS = [
    'echo "move $turn 4"',
    'printf "move $turn 4"; exit 1',
    'echo "move $turn 4"; kill -KILL $$',
    'echo "move $turn 4"; exec yes',
]
for ending in ENDINGS:
    for _ in range(10):
        expect_equal(verdicts(WINNER + ending), ["odd wins 26-22", "odd wins 36-12"])

# A bot's output may go through helpers, such as a logger, and so come just after its exit.
write_bot("logger", """
while read -r line || [ "$line" ]; do echo "$(date) $line" >> log; echo "$line"; done
""")
for helpers in ["./logger", "cat", "setsid ./logger", "(cat | ./logger | cat)", "(cat; sleep 100)"]:
    redirect = f"rm -f output; mkfifo output; {helpers} < output & exec > output"
    for ending in ENDINGS:
        expect_equal(
            (helpers, ending, verdicts(redirect + WINNER + ending)),
            (helpers, ending, ["odd wins 26-22", "odd wins 36-12"]),
        )

# It's the bot's parent that reports an exit, and an opponent can stop that.
write_bot("meddler", 'while ask; do [ "$turn" != 2 ] || kill -STOP $(cat watcher); answer; done')
write_bot("odd", "echo $PPID > watcher" + WINNER + 'printf "move $turn 4"')
expect_equal(Evening("odd", "meddler", "--clock", "2s").finish()[0], "odd wins 26-22")


def expect_forfeits(code, reason, *options):
    expect_equal(verdicts(code, *options), [f"plain wins by forfeit, as odd {reason}"] * 2)


expect_forfeits("ask; answer", "died (exit code 0)")
expect_forfeits("ulimit -c 0; kill -SEGV $$", "died (SIGSEGV)")
expect_forfeits("sleep 100 & exit 4", "died (exit code 4)")  # The helper holds the pipe open.
expect_forfeits("exec cat /dev/zero", "flooded its output (over 4096 bytes for one turn)")
expect_forfeits("ask; answer; exec yes", "flooded its output (over 4096 bytes for one turn)")

SHORT = ["--clock", "300ms", "--startup", "300ms"]
expect_forfeits("exec <&- >&-; sleep 100", "ran out of time", *SHORT)
expect_forfeits("kill -STOP $$", "ran out of time", *SHORT)
expect_forfeits("while :; do echo .; sleep 0.01; done", "ran out of time", *SHORT)
expect_forfeits("exec yes >&2", "ran out of time", *SHORT)

Path("odd").write_text("no first line\n")
expect_equal(
    Evening("odd", plain).finish()[0],
    "plain wins by forfeit, as odd couldn't be launched "
    "(it's neither a binary nor a script with a #! line)",
)

# A broken #! line costs that bot its games, and doesn't stop the evening.
for interpreter in ["missing", "plain/x", ".", "odd"]:
    Path("odd").write_text(f"#!{interpreter}\n")
    rulings = [verdict.partition(" (")[0] for verdict in Evening("odd", plain).finish()]
    expect_equal(rulings, ["plain wins by forfeit, as odd couldn't be launched"] * 2)

# A bot may log all it likes, and the end of that explains a crash.
write_bot("odd", "yes | head -c 50000000 >&2; ask; answer; ask; echo the end >&2; exit 5")
evening = Evening("odd", plain)
expect_equal(evening.finish(), ["plain wins by forfeit, as odd died (exit code 5)"] * 2)
assert "   | y\n   | the end\n" in evening.replay(1) and len(evening.replay(1)) < 10000
