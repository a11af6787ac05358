test "every bot meets every other once from each side" {
  bots = each(2..=12)
  pairings = schedule(bots)
  expect pairings.size == bots * (bots - 1)
  for south in 0..bots {
    for north in 0..bots {
      expect pairings.has(Pairing { south, north }) == (south != north)
    }
  }
}

fn result_of(south: Size, north: Size, take outcome: Outcome) -> Result {
  Result { pairing: Pairing { south, north }, outcome }
}

test "a forfeit is a win for the opponent, and equal points share a rank" {
  results = [
    result_of(0, 1, :forfeited(:south, :flooded)),
    result_of(1, 2, :drawn),
    result_of(0, 2, :won(:north)),
    result_of(0, 3, :forfeited(:north, :out_of_time)),
  ]

  expect standings(4, results) == [
    Standing { rank: 1, bot: 1, tally: Tally { won: 1, drawn: 1, lost: 0, forfeited: 0 } },
    Standing { rank: 1, bot: 2, tally: Tally { won: 1, drawn: 1, lost: 0, forfeited: 0 } },
    Standing { rank: 3, bot: 0, tally: Tally { won: 1, drawn: 0, lost: 2, forfeited: 1 } },
    Standing { rank: 4, bot: 3, tally: Tally { won: 0, drawn: 0, lost: 1, forfeited: 1 } },
  ]
}

test "each game is worth two points, however much of the evening was played" (
  outcomes: List<Outcome>,
) {
  pairings = schedule(4).first_items(outcomes.size)
  results =
    List.filled_by(pairings.size, at => Result { pairing: pairings[at], outcome: outcomes[at] })
  table = standings(4, results)
  expect table.sum(row => row.tally.points()) == 2 * results.size
  expect table.sum(row => row.tally.played()) == 2 * results.size
  expect table.map(row => -row.tally.points()).is_sorted()
}
