import cli
import error
import exec
import io
import printf
import sockets
import ./bot { Bot }
import ./evening { Entrant, Evening }
import ./game { TimeControl }
import ./seats { Organizer }

// Whatever a bot was frozen for, it's only thawed if no harm has come to it meanwhile.
claim before Bot.thaw(_) { last Bot.was_harmed returned false }

// Runs a mancala round robin between bots.
data Options {
  bots: BotFiles,            // the bots' programs, each named after its file
  out: cli.File?,            // a new or empty folder for replays and standings (default: results)
  clock: GameTime = 10s,     // each bot's time for a game
  increment: Bonus = 100ms,  // time added after each move
  startup: Bonus = 1s,       // free time for a bot to start
}

Options is cli.Cli {
  bots as "BOT"
  out as "--out FOLDER"
  clock as "--clock TIME"
  increment as "--increment TIME"
  startup as "--startup TIME"
}

type BotFiles = List<cli.File> where it.size >= 2, "needs at least two bots"
type GameTime = Duration where 0s < it <= 24h, "has to be above 0s, and at most 24h"
type Bonus = Duration where 0s <= it <= 24h, "has to be from 0s to 24h"

// A bot is named after its file, without the extension.
fn bot_name(path: Str) -> Text {
  (whole, after_slash) = path.cut_last('/')
  file_name = after_slash else whole
  stem = file_name.cut_last('.').0
  printf.replace_control_chars(if stem.is_empty() { file_name } else { stem })
}

// A mistyped path is the organizer's to fix, and shouldn't cost a member every game.
fn enroll(files: [cli.File]) -> List<Entrant> {
  var entrants = List<Entrant>()
  for file in files {
    path = file.text()
    name = bot_name(path)
    if entrants.any(other => other.name == name) { fail error.other("two bots are named {name}") }

    // Without a slash, it would be looked up in PATH.
    command = exec.any_program(if path.has('/') { "{path}" } else { "./{path}" })
    exec.check_exists(command) catch e { fail error.other("can't run {file}: {e}") }
    entrants.push(Entrant { name, command })
  }

  entrants
}

fn prepare(options: Options) -> Evening {
  entrants = enroll(options.bots)
  folder: Path = options.out?.path() else "results"
  io.make_folders(folder)

  // The folder stays empty until the first game is over.
  lock = io.lock("{folder}/", 0s) catch io.Error { reason: :busy, .. } {
    fail error.other("another referee is using {folder.display()}, so choose a folder with --out")
  }

  if not io.list_names(folder).is_empty() {
    fail error.other("{folder.display()} isn't empty, so choose another folder with --out")
  }

  control = TimeControl {
    clock: options.clock,
    increment: options.increment,
    startup: options.startup,
  }

  Evening.new(entrants, control, folder, lock)
}

type Keyboard { signals: read sockets.SignalQueue }

Keyboard is Organizer {
  fn wants_pause(self) -> Organizer.wants_pause { :ok(@signals.next(wait: 0s) is not none) }
}

fn run(edit night: Evening) -> u8 {
  var exit_code: u8 = 0
  sockets.receive_signals([:tstp], signals => {
    with Organizer = Keyboard { signals } { night.play() }
  }) catch e {
    exit_code = io.report(1, "referee: {e}")
  }

  Console.print("\n{night.standings().trim_end()}")
  exit_code
}

fn main() -> u8 {
  options = cli.read<Options>("referee") catch e { return cli.report(e) }
  var night = prepare(options) catch e { return io.report(2, "referee: {e}") }

  // A signal cancels the game in progress, which then kills its bots. If the referee is killed
  // before that's done, each bot's watcher does it.
  (exit_code, received) =
    sockets.until_signal([:int, :term, :hup, :quit], 20s, () => run(edit night))
  if received is some(signal) { Signals.exit_with_signal(signal) }
  exit_code
}
