// Plays the round robin, and saves the results as it goes.
import error
import exec
import io
import system
import tasks
import ./game { Game, TimeControl }
import ./orphans { Orphans }
import ./referee { Bots }
import ./report { Heading }
import ./seats { Seats }
import ./tournament { Pairing, Result }

pub data Entrant { name: Text, command: exec.Command }

pub type Evening {
  entrants: List<Entrant>,
  control: TimeControl,
  folder: Path,
  lock: io.Lock,  // keeps other referees out of the folder
  results: List<Result> = [],
  summaries: Text = "",
}

pub fn Evening.new(
  take entrants: List<Entrant>,
  control: TimeControl,
  take folder: Path,
  take lock: io.Lock,
) -> Evening {
  Evening { entrants, control, folder, lock }
}

// Plays every game, unless the task is canceled first.
pub fn Evening.play(edit self) {
  orphans = Orphans.adopt() catch e { fail error.other("can't adopt orphaned processes: {e}") }
  for index, pairing in tournament.schedule(@entrants.size) {
    if tasks.is_canceled() { return }
    @play_game(index + 1, pairing, orphans) catch referee.Stoppage(stoppage) {
      :broken(why) = stoppage else return
      fail error.other(system.unquoted_line(why))
    }
  }
}

fn Evening.play_game(edit self, number: Int, pairing: Pairing, orphans: Orphans) {
  // The game goes on record, whatever fails during it or afterward.
  claim Evening.record.calls.size == 1

  south = @entrants[pairing.south]
  north = @entrants[pairing.north]
  heading = Heading { number, south: south.name, north: north.name }
  var game = Game.new(@control), seats = Seats.new(south.command, north.command, orphans)
  var stoppage: referee.Stoppage? = none
  with Bots = edit seats {
    referee.play(edit game) catch e { stoppage = e }
  }

  last_words = if game.outcome is some(:forfeited(side, _)) { seats.last_words(side) } else { "" }

  // The bots are killed before anything is saved or printed, as those can block or fail.
  seats.clear() catch e { stoppage = :broken("can't kill what a bot left behind: {e}") }
  as_cleanup(() => @record(heading, pairing, game, last_words))
  if stoppage is some(reason) { fail reason }
}

fn Evening.record(edit self, heading: Heading, pairing: Pairing, game: Game, last_words: Str) {
  if game.outcome is some(outcome) { @results.push(Result { pairing, outcome }) }
  summary = report.summary(heading, game)
  @summaries.add("{summary}\n")
  replay_name = "game-{heading.number.zero_pad(3)}.txt"
  io.save("{@folder}/{replay_name}", report.replay(heading, game, last_words))
  io.save("{@folder}/standings.txt", "{@standings()}\n{@summaries}")
  Console.print(summary)
}

pub fn Evening.standings(self) -> Text {
  names = @entrants.map(entrant => entrant.name)
  rows = report.standings_table(names, tournament.standings(names.size, @results))
  "Standings after {@results.size} of {names.size * (names.size - 1)} games\n{rows}"
}
