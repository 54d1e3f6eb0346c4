// These tests run the real main on a simulated machine, and watch what becomes of its notebook.
import file_details
import random
import sim
import tasks
import server/scenarios {
  CommandResult, HostProcess, becomes_true, main_host, power_loss, read_file, read_file_bytes,
  run_command, set_disk_fault, start_command, write_file,
}
import ./main { with_game }
import ./typing { answer, game_after }

fn with_notebook(input: Str) -> CommandResult { run_command("--notebook lyle.notes", input: input) }

test "a missing or empty file becomes a notebook at once, and the game opens as usual"
    with scenarios {
  with_game(() => {
    if each(false, true) { write_file("lyle.notes", "") }
    expect with_notebook("") == run_command("")
    expect with_notebook("").stdout
      .starts_with("\nIT WILL FIT SOMEHOW\n\nLyle is right where you left him.\n\nYou could say:\n")
  })
}

test "a later run answers as the earlier one would have" with scenarios {
  with_game(() => {
    earlier = "1\nmark a\ngoodnight\nback a\nlook door\n1\n"
    later = "1\nbeliefs\nendings\nback a\n1\n"
    unbroken = run_command("", input: earlier + later).stdout
    first = with_notebook(earlier).stdout
    expect unbroken.starts_with(first)
    expect with_notebook(later).stdout.ends_with(unbroken[first.size..])
  })
}

test "a file that's refused is named, and left untouched" with scenarios {
  with_game(() => {
    _ = with_notebook("goodnight\n")
    real = read_file("lyle.notes") else panic("there's no notebook")
    contents = each("Dear Ray,\n", "\n", "{real[..real.size / 2]}", real.replace("somehow", "tarp"))
    write_file("lyle.notes", contents)
    outcome = with_notebook("restart\n")
    expect outcome.exit_code == 2 and outcome.stdout == "" and outcome.stderr.contains("lyle.notes")
    expect read_file("lyle.notes") == contents
  })
}

test "a notebook that can't be read isn't taken for a missing one" with scenarios {
  with_game(() => {
    _ = with_notebook("goodnight\n")
    before = read_file("lyle.notes")
    main_host().edit_disk(disk => { disk.denied = ["lyle.notes"] })
    outcome = with_notebook("")
    expect outcome.exit_code == 2 and outcome.stdout == "" and outcome.stderr.contains("lyle.notes")
    expect read_file("lyle.notes") == before
  })
}

test "a full disk stops the game at the first change, without its answer" with scenarios {
  with_game(() => {
    _ = with_notebook("look door\nmark a\n1\n")
    before = read_file("lyle.notes")
    idle = "beliefs\nhint\nlook door\n0\nback b\nmark door\nendings\nclue 1\npraise wider\n"
    answers = with_notebook(idle).stdout
    set_disk_fault(:full)
    outcome = with_notebook(
      idle
        + each(
          "1",
          "look wall",
          "goodnight",
          "mark a",
          "mark b",
          "back a",
          "restart",
          "praise house",
        )
        + "\nhelp\n"
    )
    expect outcome.exit_code == 2 and outcome.stdout == answers
    expect outcome.stderr.contains("lyle.notes") and read_file("lyle.notes") == before
  })
}

test "whichever step of a save fails, the notebook has that line only if it was answered"
    with scenarios {
  with_game(() => {
    _ = with_notebook("1\n")
    before = read_file("lyle.notes")
    greeting = with_notebook("").stdout
    failing = each(0..10)
    main_host().edit_disk(disk => { disk.failing_changes = [failing] })
    outcome = with_notebook("goodnight\n")

    // A save has fewer steps than that, and can do without some, such as copying the file's mode.
    if outcome.exit_code == 0 {
      expect outcome.stdout.contains("THE END")
      expect with_notebook("endings\n").stdout.contains("1. Somehow")
    } else {
      expect outcome.exit_code == 2 and outcome.stdout == greeting
      expect outcome.stderr.contains("lyle.notes") and read_file("lyle.notes") == before
    }
  })
}

test "an ending that has been shown outlasts a kill, a power cut or a failing disk" with scenarios {
  with_game(() => {
    _ = with_notebook("6\n2\n1\nmark cat\ngoodnight\n")
    shown = simulate(() => with_notebook("restart\ngoodnight\nback cat\n").stdout)
    if each(false, true) { power_loss() }
    later = with_notebook("endings\nback\n")
    expect later.exit_code == 0 and later.stdout.contains("You could go back to: cat.")
    expect later.stdout.contains("3. The Winch")
    expect later.stdout.contains("1. Somehow") or not shown.contains("THE END")
  })
}

test "a disk that fails too badly to take a save back loses nothing, and the game says so"
    with scenarios {
  with_game(() => {
    _ = with_notebook("goodnight\n")
    set_disk_fault(:error_after(1))
    outcome = with_notebook("restart\n")
    expect outcome.exit_code == 2 and not outcome.stdout.contains("You could say")
    expect outcome.stderr.contains("may have that last line")
    set_disk_fault(:ok)
    power_loss()
    expect with_notebook("endings\n").stdout.contains("1. Somehow")
  })
}

// Starts a game on the notebook, and leaves it waiting for a line.
fn open_game() -> HostProcess {
  game = start_command("--notebook lyle.notes")
  expect becomes_true(1s, () => game.stdout().contains("IT WILL FIT SOMEHOW"))
  game
}

// Types one last line, and returns what came of it.
fn finish(game: HostProcess, line: Str) -> CommandResult {
  before = game.stdout().size
  game.type_text("{line}\n")
  game.close_input()
  exit_code = game.wait_for_exit(1m) else panic("the game didn't stop")
  CommandResult { exit_code, stdout: game.stdout()[before..], stderr: game.stderr() }
}

const has_changed = CommandResult {
  exit_code: 2,
  stderr: "somehow: \"lyle.notes\": it has changed since this game last read or wrote it\n",
}

test "a forgotten game doesn't wipe out an ending that another has shown" with scenarios {
  with_game(() => {
    (first, second) = (open_game(), open_game())
    expect finish(first, "goodnight").stdout.contains("THE END: Somehow")

    // Even a line that would write the very same notebook is stopped.
    outcome = finish(second, each("1", "goodnight"))
    expect with_notebook("endings\n").stdout.contains("Endings found: 1 of 13.")
    expect outcome == has_changed
  })
}

test "a letter that's put in the notebook's place isn't overwritten" with scenarios {
  with_game(() => {
    game = open_game()
    write_file("lyle.notes", "Dear Ray,\n")
    outcome = finish(game, "1")
    expect read_file("lyle.notes") == "Dear Ray,\n" and outcome == has_changed
  })
}

// A game that's open, what it should be holding, and the file as it last read or wrote it.
data Player { process: HostProcess, game: Game, known: List<u8> }

fn on_disk() -> List<u8> { read_file_bytes("lyle.notes") else [] }

fn remove_notebook() {
  _ = main_host().edit_disk(disk => disk.files.swap_remove("lyle.notes"))
}

// Returns none if the file is no notebook.
fn sit_down() -> Player? {
  game = if on_disk().is_empty() {
    Game()
  } else {
    notebook.decode(on_disk()) catch _ { return none }
  }

  Player { process: open_game(), game, known: on_disk() }
}

// Returns whether the game is still open.
fn Player.check_line(edit self, line: Str) -> Bool {
  (before, earlier, printed) = (on_disk(), copy @game, @process.stdout())
  answer = @game.respond(line).lines.join("\n") + "\n\n"
  is_change = @game != earlier
  if is_change and not before.is_empty() and before != @known {
    expect finish(@process, line) == has_changed and on_disk() == before
    return false
  }

  @process.type_text("{line}\n")
  expect becomes_true(1s, () => @process.stdout() == printed + answer)
  if is_change { @known = notebook.encode(@game).into_bytes() }
  expect on_disk() == if is_change { @known } else { before }
  true
}

test "a game saves just when the file is as it left it, missing or empty" (seed: u32)
    with scenarios {
  with_game(() => {
    lines: List<Str> = ["1", "goodnight", "restart", "mark a", "back a", "look door", "beliefs"]
    var players = Map<Int, Player>(), rng = random.new(seed)
    for _ in 0..60 {
      var bytes = on_disk()
      match rng.below(20) {
        0 => remove_notebook()
        1 => write_file("lyle.notes", "")
        2 => write_file("lyle.notes", bytes.replace(`":`, `": `))
        3 => if not bytes.is_empty() {
          bytes[rng.below(bytes.size)] = u8(rng.below(256))
          write_file("lyle.notes", bytes)
        }
        else => {
          seat = rng.below(3)
          var player = players.swap_remove(seat) else sit_down() else continue
          if player.check_line(lines[rng.below(lines.size)]) { players[seat] = player }
        }
      }
    }

    for _, player in players { expect finish(player.process, "quit").exit_code == 0 }
  })
}

test "of the games that save at the same moment, just one is answered, and its line is kept"
    with scenarios {
  with_game(() => {
    lines: List<Str> = ["goodnight", "mark a", each("goodnight", "1")]
    games = lines.map(line => (open_game(), line))
    if each(false, true) { remove_notebook() }
    outcomes = simulate(only: [:slow], () => tasks.map(games, ((game, line)) => finish(game, line)))
    expect outcomes.count(outcome => outcome == has_changed) == 2

    winner = outcomes.find_where(outcome => outcome.exit_code == 0) else panic("none won")
    expect read_file("lyle.notes") == notebook.encode(game_after([lines[winner]]))
  })
}

// Plays `second` from start to end, while `first` is held up before each file operation in turn.
fn interrupted(first: Str, second: Str) -> List<CommandResult> {
  operation = each(1..=60)
  (paused, other) = sim.pause_at_file_operation(
    operation,
    1s,
    () => with_notebook(first),
    _ => with_notebook(second),
  )

  // So no operation was left out.
  expect operation < 60 or other is none
  if other is some(outcome) { [paused, outcome] } else { [paused] }
}

test "two games can begin a new notebook at the same moment" with scenarios {
  with_game(() => {
    outcomes = interrupted("", "goodnight\n")
    expect outcomes.all(outcome => outcome.exit_code == 0)
    expect with_notebook("endings\n").stdout.contains("1. Somehow") == (outcomes.size == 2)
  })
}

test "a game that takes back a failed save never takes another game's with it" with scenarios {
  with_game(() => {
    _ = with_notebook("1\n")
    failing = each(0..10)
    main_host().edit_disk(disk => { disk.failing_changes = [failing] })
    outcomes = interrupted("goodnight\n", "goodnight\n")
    expect with_notebook("endings\n").stdout.contains("1. Somehow")
      == outcomes.any(outcome => outcome.stdout.contains("THE END"))
  })
}

test "a read-only letter in the notebook's place is reported as a change" with scenarios {
  with_game(() => {
    game = open_game()
    write_file("lyle.notes", "Dear Ray,\n")
    main_host().edit_disk(disk => {
      with Fs, Disk, FileInfo, FileControl = edit disk { file_details.chmod("lyle.notes", 0o444) }
    })

    expect finish(game, "1") == has_changed and read_file("lyle.notes") == "Dear Ray,\n"
  })
}

test "a notebook can be kept on a disk that has no locks" with scenarios {
  with_game(() => {
    main_host().edit_disk(disk => { disk.has_flock = false })
    (first, second) = (open_game(), open_game())
    expect finish(first, "goodnight").exit_code == 0 and finish(second, "1") == has_changed
    expect with_notebook("endings\n").stdout.contains("1. Somehow")
  })
}
