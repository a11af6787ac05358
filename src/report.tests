import ./game { Reply, TimeControl }
import ./kalah { Pit }
import ./tournament { Tally }

fn game_after(pits: [Pit]) -> Game {
  var game = Game.new(TimeControl { clock: 10s, increment: 100ms, startup: 1s })
  for pit in pits { game.rule(Reply { answer: :move(pit), waited: 250ms }) }
  game
}

const heading = Heading { number: 4, south: "ann", north: "bo" }

test "a replay has each move, the board after it, and the reason for a forfeit" {
  expect replay(heading, game_after([3, 6, 1, 3])) == """
    Game 4, ann v bo: bo wins by forfeit, as ann played illegally (pit 3 is empty)
    ann is South and bo is North. Each numbers its pits from 1 to 6, toward its store.
    Clocks: 10s each, 100ms more for each move, and 1s free to start up.

       North [  0 ]  4  4  4  4  4  4
                     4  4  4  4  4  4 [  0 ] South

    1. ann sows pit 3, and earns an extra turn. (charged 0.250s, 9.850s left)
       North [  0 ]  4  4  4  4  4  4
                     4  4  0  5  5  5 [  1 ] South

    2. ann sows pit 6. (charged 0.250s, 9.700s left)
       North [  0 ]  4  4  5  5  5  5
                     4  4  0  5  5  0 [  2 ] South

    3. bo sows pit 1. (charged 0.250s, 9.850s left)
       North [  0 ]  5  5  6  6  6  0
                     4  4  0  5  5  0 [  2 ] South

    4. ann played illegally (pit 3 is empty), and forfeits.

    Result: bo wins by forfeit, as ann played illegally (pit 3 is empty)

    """
}

test "a replay shows captures and the final sweep" {
  text = replay(heading, game_after([1, 1, 2, 3, 1, 4, 1, 5, 1, 6]))
  expect text.ends_with("""
    10. ann sows pit 6, and captures 7 seeds from pit 1 and the one opposite. (charged 0.250s, 9.100s left)
       Final sweep: 0 to ann, 36 to bo.
       North [ 36 ]  0  0  0  0  0  0
                     0  0  0  0  0  0 [ 12 ] South

    Result: bo wins 36-12

    """)
}

test "a bot's last words can't forge a line of the replay" {
  text = replay(heading, game_after([3, 3]), "oops\u{1b}\nResult: ann wins\n")
  expect text.contains("ended with:\n   | oops\u{fffd}\n   | Result: ann wins\n\nResult: bo wins")
}

test "a relaunch is noted before its turn, even if that turn is forfeited" {
  var game = game_after([1])
  game.note_relaunch()
  game.rule(Reply { answer: each(:move(1), :fault(:flooded)), waited: 0s })
  note = "bo was killed or signaled while frozen, which isn't its fault, so it's launched again.\n"
  text = replay(heading, game)
  expect text.contains("\n{note}2. bo ") and text.count("launched again") == 1
}

test "a drawn game says so" {
  game = game_after([2, 2, 1, 1, 4, 4, 2, 2, 6, 4, 5, 3, 6, 1])
  expect summary(heading, game) == "Game 4, ann v bo: drawn 24-24"
}

test reason {
  :would_not_freeze     => "couldn't be frozen"
  :killed(11)           => "died (SIGSEGV)"
  :killed(32)           => "died (signal 32)"
  :bad_answer("move x") => "played illegally (\"move x\" isn't a move for this turn)"
}

expect summary(heading, game_after([1])) == "Game 4, ann v bo: unfinished, so it doesn't count"

test "the standings line up" {
  standings = [
    Standing { rank: 1, bot: 1, tally: Tally { won: 5, drawn: 1, lost: 0, forfeited: 0 } },
    Standing { rank: 2, bot: 0, tally: Tally { won: 0, drawn: 1, lost: 5, forfeited: 3 } },
  ]

  expect standings_table(["annabel", "bo"], standings) == """
    Rank  Bot      Points  Played  Won  Drawn  Lost  Forfeited
       1  bo           11       6    5      1     0          0
       2  annabel       1       6    0      1     5          3

    """
}
