#!/usr/bin/env python3
"""Plays all the sample bots, and checks each replay and the standings against a plain Kalah."""
import re
from collections import Counter

from club import SAMPLES, Evening, expect_equal

FORFEITS = {
    "stall": "ran out of time",
    "flood": "flooded its output",
    "illegal": "played illegally",
    "crash": "died (exit code 3)",
}


def play(holes, side, pit):
    """Holes 0 to 6 are South's, and 7 to 13 North's. Returns who is next (or none at the end), what
    the replay should say of the move, and any seeds swept to South and North."""
    first, store = 7 * side, 7 * side + 6
    at = first + pit - 1
    hand, holes[at] = holes[at], 0
    assert hand > 0
    while hand:
        at = (at + 1) % 14
        if at != (store + 7) % 14:
            holes[at] += 1
            hand -= 1
    words = f"sows pit {pit}"
    if first <= at < store and holes[at] == 1 and holes[12 - at]:
        seeds = 1 + holes[12 - at]
        words += f", and captures {seeds} seeds from pit {at - first + 1} and the one opposite"
        holes[store] += seeds
        holes[at] = holes[12 - at] = 0
    if not any(holes[:6]) or not any(holes[7:13]) or holes[store] >= 25:
        sweep = sum(holes[:6]), sum(holes[7:13])
        holes[:] = [0] * 6 + [sum(holes[:7])] + [0] * 6 + [sum(holes[7:])]
        return None, words, sweep
    if at == store:
        return side, words + ", and earns an extra turn", None
    return 1 - side, words, None


TURN = r"(?m)^(\d+)\. (.*)\. \(charged (.*)s, (.*)s left\)\n(?: +(Final sweep.*)\n)?(.*\n.*South)"


def check_replay(text):
    """Returns the two bots' names, the winner's (none for a draw) and whether it's a forfeit."""
    names = re.search(r"(\w+) is South and (\w+) is North", text).groups()
    holes, side, clocks = [4] * 6 + [0] + [4] * 6 + [0], 0, [1000, 1000]
    turns = re.findall(TURN, text)
    for count, (number, said, charged, left, swept, diagram) in enumerate(turns, 1):
        # These three times are each rounded to a millisecond.
        charged, left = round(float(charged) * 1000), round(float(left) * 1000)
        assert abs(clocks[side] - charged + 70 - left) <= 1, text
        clocks[side] = left

        mover = names[side]
        side, words, sweep = play(holes, side, int(re.search(r"pit (\d)", said)[1]))
        expect_equal(f"{number}. {said}", f"{count}. {mover} {words}")
        if sweep or swept:
            expect_equal(swept, f"Final sweep: {sweep[0]} to {names[0]}, {sweep[1]} to {names[1]}.")
        expect_equal([int(n) for n in re.findall(r"\d+", diagram)], holes[:6:-1] + holes[:7])

    result = text.splitlines()[-1]
    if side is not None:
        loser, winner = names[side], names[1 - side]
        assert result.startswith(f"Result: {winner} wins by forfeit, as {loser} {FORFEITS[loser]}")
    elif holes[6] == holes[13]:
        winner = None
        expect_equal(result, "Result: drawn 24-24")
    else:
        winner = names[holes[13] > holes[6]]
        expect_equal(result, f"Result: {winner} wins {max(holes)}-{48 - max(holes)}")
    return names, winner, side is not None


bots = sorted(SAMPLES.rglob("*.sh"))
evening = Evening(*bots, "--clock", "1s", "--increment", "70ms", "--startup", "500ms")
games = len(evening.finish())
expect_equal(games, len(bots) * (len(bots) - 1))

pairings, won, drawn, lost, forfeited = set(), Counter(), Counter(), Counter(), Counter()
for number in range(1, games + 1):
    names, winner, is_forfeit = check_replay(evening.replay(number))
    pairings.add(names)
    for name in names:
        (drawn if winner is None else won if name == winner else lost)[name] += 1
        forfeited[name] += is_forfeit and name != winner
expect_equal(len(pairings), games)

points = {bot.stem: 2 * won[bot.stem] + drawn[bot.stem] for bot in bots}
rows = []
for name in sorted(points, key=lambda name: -points[name]):
    rank = 1 + sum(other > points[name] for other in points.values())
    counts = [2 * (len(bots) - 1), won[name], drawn[name], lost[name], forfeited[name]]
    rows.append([str(cell) for cell in [rank, name, points[name], *counts]])

for table in [evening.output, (evening.folder / "standings.txt").read_text()]:
    expect_equal([line.split() for line in re.findall(r"(?m)^ +\d+  .*", table)], rows)
