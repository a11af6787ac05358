// The house rules: Kalah with six pits a side and four seeds in each. README.md has them in words.

pub const total_seeds = 48

pub table Side | title: Str {
  south        | "South"
  north        | "North"
}

pub fn Side.opponent(self) -> Side {
  claim result != self

  if self is :south { :north } else { :south }
}

// A player's pits are numbered in sowing order, so pit 6 is next to their store.
pub type Pit = Int where 1 <= it <= 6

// The holes in sowing order, as the player to move sees them: their pits at 0 to 5, their store at
// 6, the opponent's pits at 7 to 12, and the opponent's store at 13.
type Holes = [Int; 14]

const own_store = 6
const other_store = 13

// Sowing skips the opponent's store.
const lap = 13

pub type Board { holes: Holes, pub readonly to_move: Side }
  // No seed is ever lost or made.
  claim is_whole(@holes)

pub data Capture { pit: Pit, seeds: Int }
pub data Sweep { south: Int, north: Int }

// What a move did, besides sowing. There's a sweep if the move ended the game.
pub data Effects { capture: Capture?, has_extra_turn: Bool, sweep: Sweep? }

pub fn Board.new() -> Board {
  claim result.to_move is :south
  claim every side: Side {
    result.store(side) == 0 and every pit: Pit { result.seeds(side, pit) == 4 }
  }

  Board { holes: [4, 4, 4, 4, 4, 4, 0, 4, 4, 4, 4, 4, 4, 0], to_move: :south }
}

pub fn Board.seeds(self, side: Side, pit: Pit) -> Int {
  @holes[if side == @to_move { pit - 1 } else { own_store + pit }]
}

pub fn Board.store(self, side: Side) -> Int {
  @holes[if side == @to_move { own_store } else { other_store }]
}

pub fn Board.is_over(self) -> Bool { @holes[own_store] + @holes[other_store] == total_seeds }

// Returns the side with the fuller store, or none if they're level.
pub fn Board.leader(self) -> Side? {
  claim every side: Side { (result == side) == (@store(side) > @store(side.opponent())) }

  lead = @store(:south) - @store(:north)
  if lead > 0 { :south } else if lead < 0 { :north } else { none }
}

pub fn Board.play(edit self, pit: Pit) -> Effects {
  require @seeds(@to_move, pit) > 0

  // Every pit and both stores end up as the rules at the end of this file say.
  spec before = old @holes
  spec mover = old @to_move
  claim @is_over() == ends_game(before, pit)
  claim @store(mover) == scored(before, pit, own_store)
  claim @store(mover.opponent()) == scored(before, pit, other_store)
  claim every each: Pit { @seeds(mover, each) == scored(before, pit, each - 1) }
  claim every each: Pit {
    @seeds(mover.opponent(), each) == scored(before, pit, 6 + each)
  }

  claim result.has_extra_turn == (landing(before, pit) == own_store and not @is_over())
  claim (@to_move == mover) == result.has_extra_turn
  claim (result.capture is not none) == captures(before, pit)
  claim (result.sweep is not none) == @is_over()

  // So do the numbers that a replay quotes.
  claim if result.capture is some(capture) {
    capture.pit == landing(before, pit) + 1
      and capture.seeds == captured(before, pit, own_store) - sown(before, pit, own_store)
  }

  claim if result.sweep is some(sweep) {
    swept_to(sweep, mover) == left_before(before, pit, own_store)
      and swept_to(sweep, mover.opponent()) == left_before(before, pit, other_store)
  }

  // Nobody loses seeds from their store, or is asked to move with nothing to play.
  claim every side: Side { @store(side) >= (old self).store(side) }
  claim @is_over() or row_total(@holes, 0) > 0

  var holes = @holes
  last = sow(edit holes, pit)
  capture = capture_at(edit holes, last)
  sweep = if is_decided(holes) { sweep_rows(edit holes, @to_move) } else { none }
  has_extra_turn = last == own_store and sweep is none
  self = if has_extra_turn {
    Board { holes, to_move: @to_move }
  } else {
    Board { holes: turned_around(holes), to_move: @to_move.opponent() }
  }

  Effects { capture, has_extra_turn, sweep }
}

// Returns the hole that got the last seed.
fn sow(edit holes: Holes, pit: Pit) -> Int {
  proved require is_whole(holes)
  claim result == landing(old holes, pit)
  claim every hole in 0..14 { holes[hole] == sown(old holes, pit, hole) }
  claim is_whole(holes)

  start = pit - 1
  in_hand = replace(edit holes[start], 0)
  for step in 1..in_hand + 1 {
    invariant every hole in 0..14 {
      holes[hole]
        == (if hole == start { 0 } else { (old holes)[hole] }) + drops(start, step - 1, hole)
    }

    invariant total(holes) == total_seeds - in_hand + step - 1

    holes[(start + step) % lap] += 1
  }

  (start + in_hand) % lap
}

fn capture_at(edit holes: Holes, last: Int) -> Capture? {
  if last >= own_store or holes[last] != 1 { return none }
  opposite = 12 - last
  if holes[opposite] == 0 { return none }
  seeds = holes[opposite] + 1
  holes[last] = 0
  holes[opposite] = 0
  holes[own_store] += seeds
  Capture { pit: last + 1, seeds }
}

fn row_total(holes: Holes, first: Int) -> Int {
  holes[first]
    + holes[first + 1]
    + holes[first + 2]
    + holes[first + 3]
    + holes[first + 4]
    + holes[first + 5]
}

fn is_decided(holes: Holes) -> Bool {
  row_total(holes, 0) == 0 or row_total(holes, 7) == 0 or holes[own_store] > total_seeds / 2
}

fn sweep_rows(edit holes: Holes, mover: Side) -> Sweep {
  own = row_total(holes, 0)
  other = row_total(holes, 7)
  holes = [0, 0, 0, 0, 0, 0, holes[own_store] + own, 0, 0, 0, 0, 0, 0, holes[other_store] + other]
  if mover is :south {
    Sweep { south: own, north: other }
  } else {
    Sweep { south: other, north: own }
  }
}

fn turned_around(holes: Holes) -> Holes {
  [a, b, c, d, e, f, g, h, i, j, k, l, m, n] = holes
  [h, i, j, k, l, m, n, a, b, c, d, e, f, g]
}

// The rules, as arithmetic on the holes before a move. These share no code with the functions
// above.

spec fn total(holes: Holes) -> Int {
  holes[0]
    + holes[1]
    + holes[2]
    + holes[3]
    + holes[4]
    + holes[5]
    + holes[6]
    + holes[7]
    + holes[8]
    + holes[9]
    + holes[10]
    + holes[11]
    + holes[12]
    + holes[13]
}

spec fn is_whole(holes: Holes) -> Bool {
  total(holes) == 48 and every hole in 0..14 { holes[hole] >= 0 }
}

// How many of the first `count` seeds from `start` fall in `hole`.
spec fn drops(start: Int, count: Int, hole: Int) -> Int {
  distance = if hole > start { hole - start } else { hole - start + 13 }
  if hole == 13 or count < distance { 0 } else { 1 + (count - distance) / 13 }
}

spec fn sown(holes: Holes, pit: Pit, hole: Int) -> Int {
  (if hole == pit - 1 { 0 } else { holes[hole] }) + drops(pit - 1, holes[pit - 1], hole)
}

spec fn landing(holes: Holes, pit: Pit) -> Int { (pit - 1 + holes[pit - 1]) % 13 }

// The last seed is alone in one of the mover's pits, and faces a pit that has seeds.
spec fn captures(holes: Holes, pit: Pit) -> Bool {
  last = landing(holes, pit)
  last < 6 and sown(holes, pit, last) == 1 and sown(holes, pit, 12 - last) > 0
}

spec fn captured(holes: Holes, pit: Pit, hole: Int) -> Int {
  last = landing(holes, pit)
  if not captures(holes, pit) { return sown(holes, pit, hole) }
  if hole == last or hole == 12 - last { return 0 }
  sown(holes, pit, hole) + if hole == 6 { 1 + sown(holes, pit, 12 - last) } else { 0 }
}

// What's left in the six pits before a store, after sowing and any capture.
spec fn left_before(holes: Holes, pit: Pit, store: Int) -> Int {
  captured(holes, pit, store - 1)
    + captured(holes, pit, store - 2)
    + captured(holes, pit, store - 3)
    + captured(holes, pit, store - 4)
    + captured(holes, pit, store - 5)
    + captured(holes, pit, store - 6)
}

spec fn ends_game(holes: Holes, pit: Pit) -> Bool {
  left_before(holes, pit, 6) == 0
    or left_before(holes, pit, 13) == 0
    or captured(holes, pit, 6) >= 25
}

spec fn scored(holes: Holes, pit: Pit, hole: Int) -> Int {
  if not ends_game(holes, pit) { return captured(holes, pit, hole) }
  if hole == 6 or hole == 13 {
    captured(holes, pit, hole) + left_before(holes, pit, hole)
  } else {
    0
  }
}

spec fn swept_to(sweep: Sweep, side: Side) -> Int {
  match side {
    :south => sweep.south
    :north => sweep.north
  }
}
