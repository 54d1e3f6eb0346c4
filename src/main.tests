// These tests run the real main on a simulated machine.
import server/scenarios { becomes_true, main_host, run_command, start_command }

pub fn with_game(scene: fn()) { scenarios.run(main, autostart: false, scene) }

test "the game answers each line as it arrives, and stops at quit" with scenarios {
  with_game(() => {
    process = start_command("")
    expect becomes_true(1s, () => process.stdout().contains("Come to see her off?"))
    process.type_text("beliefs\n")
    expect becomes_true(
      1s,
      () => process.stdout().contains("  90  fit       It will fit somehow.\n"),
    )
    process.type_text("quit\n")
    expect process.wait_for_exit(1s) == 0
  })
}

test "the game puts up with bad bytes, and with input that just ends" with scenarios {
  with_game(() => {
    outcome = run_command("", input: concat([[u8(255), 0, 10], "why moose"]))
    expect outcome.exit_code == 0 and outcome.stderr == ""
    expect outcome.stdout.contains("waits politely")
    expect outcome.stdout.contains("Dot saw it too (needs dot)")
  })
}

test "the game goes on reading after an ending" with scenarios {
  with_game(() => {
    outcome = run_command("", input: "goodnight\n1\n")
    over = "The evening is over. (Type: restart, back NAME, endings, quit)\n\n"
    expect outcome.exit_code == 0
    expect outcome.stdout.ends_with("THE END: Somehow (ending 1 of 13)\n\n{over}\n{over}")
  })
}

test "quit, or the end of the input, gives no ending" with scenarios {
  with_game(() => {
    for input in ["1\nquit\ngoodnight\n", "1\n"] {
      outcome = run_command("", input: input)
      expect outcome.exit_code == 0 and outcome.stdout.contains("Concludes:")
      expect not outcome.stdout.contains("THE END")
    }
  })
}

test "the game takes no arguments but --help and --notebook FILE" with scenarios {
  with_game(() => {
    expect run_command("--help").stdout.contains("usage")
    expect run_command("boat").exit_code == 2
    expect run_command("--notebook").exit_code == 2
  })
}

test "an unknown option is named, and the game doesn't begin" with scenarios {
  with_game(() => {
    outcome = run_command("--fit", input: "1\n")
    expect outcome.exit_code == 2 and outcome.stdout == "" and outcome.stderr.contains("--fit")
  })
}

test "without a notebook, nothing is written" with scenarios {
  with_game(() => {
    changes = main_host().edit_disk(disk => disk.changes_tried)
    expect run_command("", input: "1\nmark a\ngoodnight\nback a\n").exit_code == 0
    expect main_host().edit_disk(disk => disk.changes_tried) == changes
  })
}
