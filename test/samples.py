#!/usr/bin/env python3
"""Plays all the sample bots, and checks each replay and the standings against a plain Kalah."""
import re
from collections import Counter

from club import SAMPLES, Evening, expect_equal

FORFEITS = {
    "stall": "ran out of time",
    "flood": "flooded its output",
    "illegal": "played illegally",
    "crash": "died (exit code 3)",
}


def play(holes, side, pit):
    """Holes 0 to 6 are South's, and 7 to 13 North's. Returns who is next, or none at the end."""
    first, store = 7 * side, 7 * side + 6
    at = first + pit - 1
    hand, holes[at] = holes[at], 0
    assert hand > 0
    while hand:
        at = (at + 1) % 14
        if at != (store + 7) % 14:
            holes[at] += 1
            hand -= 1
    if first <= at < store and holes[at] == 1 and holes[12 - at]:
        holes[store] += 1 + holes[12 - at]
        holes[at] = holes[12 - at] = 0
    if not any(holes[:6]) or not any(holes[7:13]) or holes[store] >= 25:
        holes[:] = [0] * 6 + [sum(holes[:7])] + [0] * 6 + [sum(holes[7:])]
        return None
    return side if at == store else 1 - side


def check_replay(text):
    """Returns the two bots' names and the winner's, which is none for a draw."""
    names = re.search(r"(\w+) is South and (\w+) is North", text).groups()
    holes, side = [4] * 6 + [0] + [4] * 6 + [0], 0
    moves = re.findall(r"\d\. (\w+) sows pit (\d).*\n(?:.*sweep.*\n)?(.*\n.*South)", text)
    for name, pit, diagram in moves:
        expect_equal(name, names[side])
        side = play(holes, side, int(pit))
        expect_equal([int(n) for n in re.findall(r"\d+", diagram)], holes[:6:-1] + holes[:7])

    result = text.splitlines()[-1]
    if side is not None:
        loser, winner = names[side], names[1 - side]
        assert result.startswith(f"Result: {winner} wins by forfeit, as {loser} {FORFEITS[loser]}")
    elif holes[6] == holes[13]:
        winner = None
        expect_equal(result, "Result: drawn 24-24")
    else:
        winner = names[holes[13] > holes[6]]
        expect_equal(result, f"Result: {winner} wins {max(holes)}-{48 - max(holes)}")
    return names, winner


bots = sorted(SAMPLES.rglob("*.sh"))
evening = Evening(*bots, "--clock", "1s", "--startup", "500ms")
games = len(evening.finish())
expect_equal(games, len(bots) * (len(bots) - 1))

pairings, points = set(), Counter()
for number in range(1, games + 1):
    names, winner = check_replay(evening.replay(number))
    pairings.add(names)
    points.update([winner, winner] if winner else names)
expect_equal(len(pairings), games)

for table in [evening.output, (evening.folder / "standings.txt").read_text()]:
    rows = re.findall(r"^ +\d+  (\w+) +(\d+)", table, re.MULTILINE)
    expect_equal({name: int(n) for name, n in rows}, {bot.stem: points[bot.stem] for bot in bots})
