// These run the real main with scripted bots. The scripts in test/ use real processes.
import exec { Script }
import server/scenarios { CommandResult, read_file, run_command, start_command, wait, write_file }

test bot_name {
  "bots/greedy.sh"  => "greedy"
  "my.bots/v1.2.py" => "v1.2"
  "deep"            => "deep"
  "./.hidden"       => ".hidden"
}

with scenarios

fn with_bots(scene: fn()) {
  scenarios.run(main, autostart: false, () => {
    Exec.only_scripts = true
    Exec.register("./slow", Script { steps: [:sleep(1h)] })
    Exec.register("./quitter", Script { code: 3 })
    scene()
  })
}

test "the tournament carries on after a forfeit, and saves its results" {
  with_bots(() => {
    games = """
      Game 1, slow v quitter: quitter wins by forfeit, as slow ran out of time
      Game 2, quitter v slow: slow wins by forfeit, as quitter died (exit code 3)

      """
    standings = """
      Standings after 2 of 2 games
      Rank  Bot      Points  Played  Won  Drawn  Lost  Forfeited
         1  slow          2       2    1      0     1          1
         1  quitter       2       2    1      0     1          1

      """

    expect run_command("slow quitter") == CommandResult { stdout: "{games}\n{standings}" }
    expect read_file("results/standings.txt") == "{standings}\n{games}"
    expect read_file("results/game-002.txt")?.contains("1. quitter died (exit code 3)") == true
  })
}

test "a bot has the clock and startup time that the organizer chose" {
  with_bots(() => {
    process = start_command("slow quitter --clock 3s --increment 7s --startup 2s")
    wait(4.9s)
    expect read_file("results/game-001.txt") is none
    expect process.wait_for_exit(1s) == 0
    clocks = "Clocks: 3s each, 7s more for each move, and 2s free to start up."
    expect read_file("results/game-001.txt")?.contains(clocks) == true
  })
}

test "an interrupted game is saved, but doesn't count" {
  with_bots(() => {
    process = start_command("quitter slow")
    wait(5s)
    process.signal(:int)
    expect process.wait_for_exit(1s) == 130
    expect read_file("results/standings.txt")?.starts_with("Standings after 1 of 2 games") == true
    expect read_file("results/game-002.txt")?.contains("unfinished, so it doesn't count") == true
  })
}

test "trouble on the referee's side stops the evening, and forfeits nobody" {
  with_bots(() => {
    Exec.spawn.answer_next(:failed(:too_many))
    result = run_command("quitter slow")
    expect result.exit_code == 1 and result.stderr.contains("can't start a process")
    expect result.stdout.contains("Standings after 0 of 2 games")
  })
}

test "a finished game is saved even if its bots can't be cleared away" {
  with_bots(() => {
    process = start_command("slow quitter")
    wait(1s)
    Exec.adopted.answer_next(:failed(:other))
    expect process.wait_for_exit(1m) == 1
    expect read_file("results/game-001.txt")?.contains("slow ran out of time") == true
    expect read_file("results/standings.txt")?.starts_with("Standings after 1 of 2 games") == true
  })
}

test "a bot that disrupts its own launch forfeits, and the evening goes on" {
  with_bots(() => {
    Exec.spawn.answer_next(each(:failed(:other), :timed_out))
    result = run_command("quitter slow")
    expect result.exit_code == 0 and result.stdout.contains("as quitter couldn't be launched")
    expect result.stdout.contains("Standings after 2 of 2 games")
  })
}

fn refusal(arguments: Str) -> Text {
  result = run_command(arguments)
  expect result.exit_code == 2 and Exec.calls.is_empty()
  result.stderr
}

test "a mistake on the command line is refused before any game" {
  with_bots(() => {
    expect refusal("slow").contains("at least two bots")
    expect refusal("slow quitter --clock 0s").contains("above 0s")
    expect refusal("slow ./slow") == "referee: two bots are named slow\n"
    expect refusal("slow typo") == "referee: can't run typo: no such file or folder\n"

    write_file("old/standings.txt", "last week")
    expect refusal("slow quitter --out old").contains(`"old" isn't empty`)
  })
}

test "a second referee can't take a folder that the first has yet to save anything in" {
  with_bots(() => {
    first = start_command("slow quitter")
    wait(1s)
    second = run_command("quitter slow")
    expect second.exit_code == 2 and second.stderr.contains("another referee is using")
    expect first.wait_for_exit(1m) == 0
    expect read_file("results/game-001.txt")?.starts_with("Game 1, slow v quitter") == true
  })
}
