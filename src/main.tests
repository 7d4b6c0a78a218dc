// These tests run the real main on a simulated machine.
import json
import sockets { FakeSignals }
import system { FakeDisk, FakeEnv, FakeLog, FakeStdin, FakeStdout }
import unix { FakeTerminal }
import extra/tui
import server/scenarios {
  HostProcess, becomes_true, move_clock, power_loss, read_file, run_command, start_command, wait,
  write_file,
}
import ./entries { Entry }

fn screen(program: HostProcess) -> Text {
  var pane = tui.Pane.new(80, 24, 0)
  _ = pane.push(program.terminal_output().bytes)
  pane.frame(0).text()
}

fn shows(program: HostProcess, text: Str) -> Bool { screen(program).contains(text) }

// Types the keys, and waits for the screen to show the text.
fn press(program: HostProcess, keys: Str, expected: Str) {
  program.type_text(keys)
  expect becomes_true(5s, () => shows(program, expected))
}

fn start() -> HostProcess {
  program = start_command("ledger", has_terminal: true)
  press(program, "", "quit")
  program
}

test "q quits, and Ctrl-C isn't a success" with scenarios {
  (key, exit_code) = each(("q", 0), ("\x03", 130))
  scenarios.run(main, autostart: false, () => {
    program = start()
    program.type_text(key)
    expect program.wait_for_exit(1s) == exit_code
  })
}

test "with no tanks, n and r do nothing, and looking around makes no file" with scenarios {
  scenarios.run(main, autostart: false, () => {
    program = start()
    empty = screen(program)
    for key in ["n", "r"] {
      program.type_text(key)
      wait(1s)
      expect screen(program) == empty
    }

    press(program, "a", "Every entry")
    inside = screen(program).lines().filter_map(line => line.split_text("│").get(1))
    expect inside.filter(line => not line.is_blank()).map(line => line.trim())
      == ["↑↓ scroll   Esc close"]
    program.type_text("\x1b")
    expect becomes_true(5s, () => screen(program) == empty)
    program.type_text("q")
    expect program.wait_for_exit(1s) == 0 and read_file("ledger") is none
  })
}

test "the terminal is put back after q or SIGTERM"
    with Env = FakeEnv { vars: Map(), arguments: ["ledger"] },
      Fs, Disk, FileInfo, FileControl = FakeDisk.new(),
      Log = FakeLog.new(),
      Signals = FakeSignals.new(),
      Stdin = FakeStdin { input: [], stays_open: true },
      Stdout, Console = FakeStdout.new(),
      Terminal = FakeTerminal.new() {
  run_as_written()  // If the key or the signal were lost, the program would rightly keep running.
  Stdin.after(1s, "q")
  expect main() == 0 and Terminal.mode is :normal

  Signals.after(1s, :term)
  _ = main()
  expect Terminal.mode is :normal and Signals.exit_signal == :term
}

test "it says so if there's no terminal" with scenarios {
  scenarios.run(main, autostart: false, () => {
    ran = run_command("ledger")
    expect ran.exit_code == 1 and ran.stderr.contains("can't use the terminal")
  })
}

test "a file that isn't a ledger is left alone" with scenarios {
  scenarios.run(main, autostart: false, () => {
    write_file("ledger", "shopping list")
    ran = run_command("ledger")
    expect ran.exit_code == 1 and ran.stderr.contains("line 1 isn't a valid entry")
    expect read_file("ledger") == "shopping list"
  })
}

const sample: [u8] = embed "samples/hatchery.jsonl"

// A thorough run repeats this with the file damaged.
test "the board opens on a real file" with scenarios {
  scenarios.run(main, autostart: false, () => {
    write_file("ledger", sample)
    expect shows(start(), "! 5 missing")
  })
}

test "a file that can't be read isn't taken for an empty ledger" with scenarios {
  scenarios.run(main, autostart: false, () => {
    write_file("ledger/notes", "This makes it a folder.")
    ran = run_command("ledger", has_terminal: true)
    expect ran.exit_code == 1 and ran.stderr.contains("ledger") and ran.stdout.is_empty()
  })
}

test "an entry outlives a kill" with scenarios {
  scenarios.run(main, autostart: false, () => {
    first = start()
    press(first, "tTrough\t1000\t40\r", "Added tank")
    first.signal(:kill)
    expect shows(start(), "Trough")
  })
}

fn saved_actions() -> List<Text> {
  saved = read_file("ledger") else panic("nothing was saved")
  saved.lines().map(line => json.decode<Entry>(line).action.describe())
}

test "whatever fails during a save, the file is whole, and has any change that the board showed"
    with scenarios {
  (keys, confirmation, size_after) =
    each(("l5\r", "Losses in A: 5 dead", 3), ("uyes\r", "Undone", 1))
  scenarios.run(main, autostart: false, () => {
    program = start()
    press(program, stocking_keys, "Stocked A")
    before = saved_actions()
    after = (before + ["Losses in A: 5 dead, 0 culled"])[..size_after]

    simulate(() => {
      program.type_text(keys)
      wait(2s)
    })

    was_confirmed = shows(program, confirmation)
    power_loss()
    expect saved_actions() == after or (saved_actions() == before and not was_confirmed)

    // Nothing that was left behind gets in the way of the next entry.
    press(start(), "tT2\t1000\t40\r", "Added tank T2")
  })
}

test "of two terminals that record at once, one is told that it wasn't done" with scenarios {
  scenarios.run(main, autostart: false, () => {
    first = start()
    second = start()
    first.type_text("tFirst\t1000\t40\r")
    second.type_text("tSecond\t1000\t40\r")
    expect becomes_true(10s, () => [first, second].all(program => shows(program, "Added tank")))
    expect shows(first, "Not done") != shows(second, "Not done")

    saved = read_file("ledger") else panic("nothing was saved")
    expect saved.contains("First") == shows(second, "Not done")
    expect saved.contains("Second") == shows(first, "Not done")
  })
}

const stocking_keys = "tT1\t1000\t40\rnA\t1000\t10\r"

fn saved_dates() -> List<Text> {
  saved = read_file("ledger") else panic("nothing was saved")
  saved.lines().map(line => "{json.decode<Entry>(line).date}")
}

// A scenario starts just after 09:00 UTC on 2027-03-01, which is 23:00 the day before in Hawaii.
test "the board and its entries have the local date" with scenarios {
  (setting, ahead, date) = each(
    ("TZ=UTC", 0h, "2027-03-01"),
    ("TZ=HST10", 0h, "2027-02-28"),
    ("TZ=JST-9", 5h, "2027-03-01"),
    ("TZ=JST-9", 6h, "2027-03-02"),
  )
  scenarios.run(main, autostart: false, settings: [setting], () => {
    move_clock(ahead)
    program = start()
    expect shows(program, "Tank ledger, {date}")
    press(program, "{stocking_keys}l\r", "Losses were last recorded on {date}.")
    expect saved_dates() == [date, date, date]
  })
}

test "an entry has the date on which it's recorded, though its form was opened the day before"
    with scenarios {
  scenarios.run(main, autostart: false, settings: ["TZ=HST10"], () => {
    program = start()
    press(program, "{stocking_keys}l5", "Losses in A")
    move_clock(1h)
    press(program, "\r", "losses done")
    expect saved_dates() == ["2027-02-28", "2027-02-28", "2027-03-01"]
  })
}

test "it doesn't guess the date in a time zone that it can't find" with scenarios {
  scenarios.run(main, autostart: false, settings: ["TZ=Atlantis/Harbor"], () => {
    ran = run_command("ledger", has_terminal: true)
    expect ran.exit_code == 2 and ran.stderr.contains("zone")
  })
}

test "losses fall due at midnight on a board that nobody touches" with scenarios {
  (keys, left_showing) = each(("", "Losses in A"), ("c99", "Fresh count of A"))
  scenarios.run(main, autostart: false, settings: ["TZ=HST10"], () => {
    program = start()
    press(program, "{stocking_keys}l\r", "losses done")
    press(program, keys, left_showing)
    wait(58m)
    expect shows(program, "Tank ledger, 2027-02-28") and shows(program, "losses done")
    wait(3m)
    expect shows(program, "Tank ledger, 2027-03-01") and shows(program, "losses due")
    expect shows(program, "1 due") and shows(program, left_showing)
  })
}
