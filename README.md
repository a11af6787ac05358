# Mancala Club Referee

Runs a round robin between members' mancala bots, on Linux. Each bot runs in its own process group,
and is frozen along with its helpers while its opponent thinks. One that stalls, floods its output,
plays illegally or dies forfeits that game, and the tournament carries on.

## Club night

    stet release -o out/referee
    out/referee bots/*.sh bots/bad/*.sh --clock 1s

Each operand is a bot's executable, and the bot is named after that file. The referee prints each
result and then the standings. After every game it saves a replay, such as results/game-001.txt,
and results/standings.txt.

| Option | Default | What it sets |
|-|-|-|
| `--out FOLDER` | results | Where to save. It has to be new or empty |
| `--clock TIME` | 10s | Each bot's time for a game |
| `--increment TIME` | 100ms | Time added after each move |
| `--startup TIME` | 1s | Free time on the turn that launches a bot |

Ctrl-C ends the evening: the bots are killed, and the game in progress is saved but doesn't count.
Ctrl-Z pauses it, with both bots frozen and the clock stopped. Even `kill -9` leaves no bot behind.

**This isn't a sandbox.** Bots run with your rights, and one that's written to attack the referee
can. Only run those whose authors you trust.

## House rules

The game is Kalah, with six pits a side and four seeds in each. South moves first.

- **Sowing.** Take all the seeds from one of your pits, and drop one in each following hole,
  counterclockwise. Include your own store, and skip your opponent's.
- **Extra turn.** If the last seed lands in your store, you move again.
- **Capture.** If it lands in an empty pit of yours and the pit opposite has seeds, it goes to your
  store along with those.
- **The end.** The game ends as soon as either row is empty or a store has 25 seeds. Each side then
  sweeps its own row into its store, and the fuller store wins. Nothing that a bot does after the
  last move matters.
- **Clocks.** Your clock runs in real time, from when your bot is woken until it answers.
- **Forfeits.** A bot is only judged on its own turn. It forfeits if it runs out of time, floods its
  output, answers illegally, exits without answering or can't be launched. It also forfeits if it
  can't be frozen afterward, or has over 500 processes and threads by then.
- **Foul play.** A bot that's killed or continued while frozen, or dies of any signal that came
  then, doesn't forfeit. It's launched again, with its clock as it was, and the replay says so.
- **Standings.** Every pair plays twice, once from each side. A win is 2 points and a draw is 1.
  Equal points share a rank.

## Writing a bot

A bot is launched for each game, on its first turn. For each move, it gets one line on standard input:

    turn 2 10000 5 4 4 4 4 4 0 4 4 4 0 5 5 1

That's the turn's number, the milliseconds on your clock, your pits 1 to 6 and your store, and then
your opponent's pits 1 to 6 and their store. Seeds go through the holes in that order, so your pit 1
faces their pit 6. Answer on standard output with the turn's number and a pit, and flush:

    move 2 3

Lines whose first word isn't `move` are ignored, but over 4096 bytes for one turn is a flood. Log to
standard error, which has no limit. If you forfeit, the replay shows the end of it. The bot gets
SIGKILL when the game is over.

bots/random.sh is a short bot to copy, and bots/greedy.sh is a better player. Those in bots/bad/
stall, flood, play illegally, crash, and start a helper that tries to get away.

## What's proved, and what's tested

### Proved

- **Moves.** The game starts as the house rules say, and a move leaves every pit and both stores as
  they say, with the right extra turn and the right end. The board always has 48 seeds. A game
  that's over on the board goes to the fuller store or is drawn, and is never a forfeit.
- **Rulings.** Given a bot's answer and how long it took, a legal move in time is played, and
  anything else forfeits for the right reason. That never touches the waiting side's clock, and a
  move costs exactly its time, less any free startup.
- **The record.** Each turn has the right pit and seeds for a capture, seeds swept to each side, and
  time charged and left. A later ruling doesn't change it. Every game that's begun is handed over
  to be saved, even if the referee then has to stop.
- **Answers.** The first finished `move` line within 4096 bytes is the answer, and nothing that's
  printed after it can change that. It's a move just when it has the turn's number and a pit.
- **Time.** A bot only runs out of time once it has had all of it, and one more look has found no
  answer in its output. Its time is never more than the clock showed while the referee was listening
  to it, not counting pauses. It's only reported dead after a read that followed its end.
- **Turns.** A bot is only woken once its opponent is reported frozen, or has yet to be launched.
  Only the bot that was woken last can forfeit. One that's reported harmed is never thawed, and gets
  another try at a turn that it would have forfeited. Nobody else does.
- **Signals.** Given the signals that are waiting for a frozen process, no new one that could end it
  is judged harmless, and one from a timer that it handles isn't judged fatal.
- **The tournament.** The schedule has each pair once from each side, and no other game. Given the
  results, each bot has one row, with the right wins, draws, losses, forfeits, points and rank, and
  the rows are in order.

The proofs are about calls that return. They don't rule out a panic, a hang or a game that's
left unfinished, and they take the system's word for what a pipe held and what time it was.

### Only tested

- Launching, freezing, thawing and killing real processes, and so that no bot is left at the end.
- Finding and counting a bot's helpers, reading their signals from /proc, and noticing that one has
  died or been continued. The tests send each of the 64 signals to a frozen bot, its helper and its
  parent.
- Pausing, and that a bot is charged about as much time as it really took.
- Passing a bot's bytes through its helpers and its pipe to the reading of its answer, and keeping
  them between turns.
- Taking the options, and handing the scheduled bots to each game and its result to the standings.
- Saving the results, and keeping a second referee out of their folder.
- All the text: requests, replays, the quote of a bad answer and the table of standings. The tests
  check each move, clock and standing of the samples' tournament against a separate Kalah.

The scripts in test/ use real processes and signals, and need Python 3 and Bash.

### Checked at run time

- Before a bot is woken, /proc has to show that all its opponent's processes have stopped, are held
  in the kernel with a stop on its way, or are dying.
- The code that handles processes can only report a death as an exit or a signal, and a failed
  freeze as a refusal to stop or too many helpers.
