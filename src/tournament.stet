// Who plays whom, and the standings. A bot is known here by its position in the list of entrants.
import ./game { Outcome }
import ./kalah { Side }

pub data Pairing { south: Size, north: Size }

pub fn Pairing.bot(self, side: Side) -> Size {
  if side is :south { @south } else { @north }
}

// Each bot meets every other once from each side. In each round every bot plays once as South and
// once as North, so an evening that's cut short is still roughly even.
pub fn schedule(bots: Size) -> List<Pairing> {
  claim every south in 0..bots {
    every north in 0..bots {
      pairings_of(result, south, north) == if south == north { 0 } else { 1 }
    }
  }

  claim every pairing in result { pairing.south < bots and pairing.north < bots }

  var pairings = List<Pairing>()
  for round in 1..bots {
    invariant every pairing in pairings { pairing.south < bots and pairing.north < bots }
    invariant every a in 0..bots {
      every b in 0..bots {
        pairings_of(pairings, a, b) == if 0 < round_of(a, b, bots) < round { 1 } else { 0 }
      }
    }

    for south in 0..bots {
      invariant every pairing in pairings { pairing.south < bots and pairing.north < bots }
      invariant every a in 0..bots {
        every b in 0..bots {
          pairings_of(pairings, a, b)
            == if 0 < round_of(a, b, bots) < round + Int(a < south) { 1 } else { 0 }
        }
      }

      prove (south + round) % bots
        == if south + round < bots { south + round } else { south + round - bots }
      pairings.push(Pairing { south, north: (south + round) % bots })
    }
  }

  pairings
}

spec fn pairings_of(pairings: [Pairing], south: Int, north: Int) -> Int {
  pairings.count(pairing => pairing.south == south and pairing.north == north)
}

// The round in which these two meet, or 0 if they're the same bot.
spec fn round_of(south: Int, north: Int, bots: Int) -> Int {
  if north >= south { north - south } else { north - south + bots }
}

pub data Result { pairing: Pairing, outcome: Outcome }

// `lost` includes `forfeited`.
pub data Tally { won: Int, drawn: Int, lost: Int, forfeited: Int }

pub fn Tally.played(self) -> Int { @won + @drawn + @lost }
pub fn Tally.points(self) -> Int { 2 * @won + @drawn }

fn tally(bot: Size, results: [Result]) -> Tally {
  var total = Tally { won: 0, drawn: 0, lost: 0, forfeited: 0 }
  for Result { pairing, outcome } in results {
    for side in Side.all {
      if pairing.bot(side) != bot { continue }
      match outcome.winner() {
        none => total.drawn += 1
        some(winner) if winner == side => total.won += 1
        some(_) => total.lost += 1
      }

      if outcome is :forfeited(culprit, _) and culprit == side { total.forfeited += 1 }
    }
  }

  total
}

pub data Standing { rank: Int, bot: Size, tally: Tally }

// Bots with equal points share a rank. Seeds don't break a tie, because a bot whose opponent
// forfeits never gets the chance to collect them.
pub fn standings(bots: Size, results: [Result]) -> List<Standing> {
  tallies = List.filled_by(bots, bot => tally(bot, results))
  var table = List<Standing>()
  for bot, own in tallies {
    rank = 1 + tallies.count(other => other.points() > own.points())
    table.push(Standing { rank, bot, tally: own })
  }

  table.sort_by(standing => standing.rank)
  table
}
