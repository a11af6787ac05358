// Who plays whom, and the standings. A bot is known here by its position in the list of entrants.
import ./game { Outcome }
import ./kalah { Side }

pub data Pairing { south: Size, north: Size }

pub fn Pairing.bot(self, side: Side) -> Size {
  if side is :south { @south } else { @north }
}

// Each bot meets every other once from each side. In each round every bot plays once as South and
// once as North, so an evening that's cut short is still roughly even.
pub fn schedule(bots: Size) -> List<Pairing> {
  claim every south in 0..bots {
    every north in 0..bots {
      pairings_of(result, south, north) == if south == north { 0 } else { 1 }
    }
  }

  claim every pairing in result { pairing.south < bots and pairing.north < bots }

  var pairings = List<Pairing>()
  for round in 1..bots {
    invariant every pairing in pairings { pairing.south < bots and pairing.north < bots }

    for south in 0..bots {
      // The earlier rounds are complete, and so is this one for the bots before `south`.
      invariant every a in 0..bots {
        every b in 0..bots {
          pairings_of(pairings, a, b)
            == if 0 < round_of(a, b, bots) < round + Int(a < south) { 1 } else { 0 }
        }
      }

      prove (south + round) % bots
        == if south + round < bots { south + round } else { south + round - bots }
      pairings.push(Pairing { south, north: (south + round) % bots })
    }
  }

  pairings
}

spec fn pairings_of(pairings: [Pairing], south: Int, north: Int) -> Int {
  pairings.count(pairing => pairing.south == south and pairing.north == north)
}

// The round in which these two meet, or 0 if they're the same bot.
spec fn round_of(south: Int, north: Int, bots: Int) -> Int {
  if north >= south { north - south } else { north - south + bots }
}

pub data Result { pairing: Pairing, outcome: Outcome }

// `lost` includes `forfeited`.
pub data Tally { won: Int, drawn: Int, lost: Int, forfeited: Int }

pub fn Tally.played(self) -> Int { @won + @drawn + @lost }

pub fn Tally.points(self) -> Int {
  claim result == points_of(self)

  2 * @won + @drawn
}

fn tally(bot: Size, results: [Result]) -> Tally {
  claim is_tally_of(result, bot, results)

  var total = Tally { won: 0, drawn: 0, lost: 0, forfeited: 0 }
  for at, Result { pairing, outcome } in results {
    invariant is_tally_of(total, bot, results[..at])

    for side in Side.all {
      if pairing.bot(side) != bot { continue }
      match outcome.winner() {
        none => total.drawn += 1
        some(winner) if winner == side => total.won += 1
        some(_) => total.lost += 1
      }

      if outcome is :forfeited(culprit, _) and culprit == side { total.forfeited += 1 }
    }
  }

  total
}

pub data Standing { rank: Int, bot: Size, tally: Tally }

// Bots with equal points share a rank. Seeds don't break a tie, because a bot whose opponent
// forfeits never gets the chance to collect them.
pub fn standings(bots: Size, results: [Result]) -> List<Standing> {
  // Each bot has one row, which adds up its own games.
  claim result.size == bots
  claim every bot in 0..bots { result.count(row => row.bot == bot) == 1 }
  claim every row in result { is_tally_of(row.tally, row.bot, results) }

  // A bot is ranked below just those with more points, and listed below them too.
  claim every row in result {
    row.rank == 1 + result.count(other => points_of(other.tally) > points_of(row.tally))
  }

  claim every at in 1..result.size {
    points_of(result[at - 1].tally) >= points_of(result[at].tally)
  }

  tallies = List.filled_by(bots, bot => tally(bot, results))
  var table = List<Standing>()
  for bot, own in tallies {
    invariant table.size == bot
    invariant every at, row in table { row.bot == at and row.tally == tallies[at] }
    invariant every row in table {
      row.rank == 1 + tallies.count(other => points_of(other) > points_of(row.tally))
    }

    invariant every each in 0..bots { table.count(row => row.bot == each) == Int(each < bot) }

    rank = 1 + tallies.count(other => other.points() > own.points())
    table.push(Standing { rank, bot, tally: own })
  }

  prove table.map(row => row.tally) == tallies
  prove every row in table {
    row.rank == 1 + table.count(other => points_of(other.tally) > points_of(row.tally))
  }

  prove every a in table {
    every b in table {
      if points_of(a.tally) < points_of(b.tally) { a.rank > b.rank }
    }
  }

  table.sort_by(standing => standing.rank)
  table
}

// The rules of scoring. These share no code with the functions above.

spec fn points_of(tally: Tally) -> Int { 2 * tally.won + tally.drawn }

spec fn is_forfeit_by(outcome: Outcome, side: Side) -> Bool {
  outcome is :forfeited(culprit, _) and culprit == side
}

spec fn is_win_for(outcome: Outcome, side: Side) -> Bool {
  match outcome {
    :won(winner) => winner == side
    :drawn => false
    :forfeited(culprit, _) => culprit != side
  }
}

// Counts the games that pass `test`, which is given the side that the bot played.
spec fn games_where(bot: Int, results: [Result], test: fn(Outcome, Side) -> Bool) -> Int {
  results.count(game => game.pairing.south == bot and test(game.outcome, :south))
    + results.count(game => game.pairing.north == bot and test(game.outcome, :north))
}

spec fn is_tally_of(tally: Tally, bot: Int, results: [Result]) -> Bool {
  tally.won == games_where(bot, results, (outcome, side) => is_win_for(outcome, side))
    and tally.drawn == games_where(bot, results, (outcome, _) => outcome is :drawn)
    and tally.lost
      == games_where(bot, results, (outcome, side) => is_win_for(outcome, side.opponent()))
    and tally.forfeited
      == games_where(bot, results, (outcome, side) => is_forfeit_by(outcome, side))
}
