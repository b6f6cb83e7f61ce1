// These tests run the real main on a fake terminal. Time is simulated, so waiting takes no time.
import sockets { FakeSignals }
import system { FakeDisk, FakeEnv, FakeLog, FakeStdin, FakeStdout }
import unix { FakeTerminal }
import ./bench { Bench, boards, down }
import ./helpers { club_of, two_rounds_in }

with Env = FakeEnv { vars: Map(), arguments: ["club.json"] },
  Fs, Disk, FileInfo, FileControl = FakeDisk.new(),
  Log = FakeLog.new(),
  Signals = FakeSignals.new(),
  Stdin = FakeStdin { input: [], stays_open: true },
  Stdout, Console = FakeStdout.new(),
  Terminal = FakeTerminal.new()

test "q quits, and the terminal is put back" {
  // If the q were lost, the program would rightly keep running.
  run_as_written()
  Stdin.after(2s, "q")
  expect main() == 0 and Terminal.mode is :normal
  expect Stdout.out.contains("Standings")
}

test "q doesn't save a round that's waiting, or its swaps" {
  run_as_written()
  storage.create("club.json", club_of(4))
  Stdin.after(1s, "p2{down}1")
  Stdin.after(2s, "q")
  expect main() == 0 and Stdout.out.contains("Swapped")
  expect storage.load("club.json").rounds.is_empty()

  var bench = Bench.reopened()
  _ = bench.press("p")
  expect boards(edit bench) == ["1 Ann 0 v 0 Bo", "2 Cy 0 v 0 Dee"]
}

test "Ctrl-C isn't a success" {
  run_as_written()
  Stdin.after(1s, "\x03")
  expect main() == 130
}

test "the terminal is put back after SIGTERM" {
  run_as_written()  // If the signal were lost, the program would rightly keep running.
  Signals.after(1s, :term)
  _ = main()
  expect Terminal.mode is :normal and Signals.exit_signal == :term
}

test "it says so if there's no terminal" {
  Terminal.attached = false
  expect main() == 1 and Log.lines.any(line => line.contains("can't use the terminal"))
}

test "a wrong command line is reported, and creates no file" {
  run_as_written()
  (line, complaint) =
    each(("", "FILE"), ("a.json b.json", "too many arguments"), ("--nope a.json", "--nope"))
  Env.arguments = line.words().map(word => "{word}")
  expect main() == 2 and Log.lines.any(said => said.contains(complaint))
  expect Fs.files.is_empty() and Stdout.out.is_empty()
}

test "a file that isn't a tournament is reported, and left alone" {
  run_as_written()
  Fs.files["club.json"] = copy "shopping list".bytes
  expect main() == 1 and Fs.files["club.json"] == "shopping list"
  expect Log.lines.any(line => line.contains("isn't a tournament file"))
}

test "--demo starts a made-up club, and never replaces a file" {
  run_as_written()
  Env.arguments = ["--demo", "club.json"]
  Stdin.after(1s, "1q")
  expect main() == 0 and Stdout.out.contains("Mara Quill")
  saved = Fs.files["club.json"]
  expect storage.load("club.json").rounds[2].outcomes[0] == :first_won

  expect main() == 1 and Fs.files["club.json"] == saved
  expect Log.lines.any(line => line.contains("Leave out --demo"))
}

test "going back a word with Alt-B stays in the name that's being typed" {
  run_as_written()
  storage.create("club.json", two_rounds_in())
  keystrokes: List<Text> = ["aMarsh", "\x1bb", "Odile \r", "\x1b", "q"]
  for at, keys in keystrokes { Stdin.after(1s * (at + 1), keys) }

  expect main() == 0
  saved = storage.load("club.json")
  expect saved.rounds == two_rounds_in().rounds and saved.players.last()?.name == "Odile Marsh"
}

test "after Ctrl-Z, a name is still a name, and Esc still leaves the box" {
  run_as_written()
  storage.create("club.json", two_rounds_in())
  keystrokes: List<Text> = ["aFre", "\x1a", "d\r", "\x1b", "q"]
  for at, keys in keystrokes { Stdin.after(1s * (at + 1), keys) }

  expect main() == 0
  saved = storage.load("club.json")
  expect saved.rounds == two_rounds_in().rounds and saved.players.last()?.name == "Fred"
}

// `stray` is typed after the key, and would change the file if that had left the place.
table Place  | lead_up: Str | stray: Str {
  boards     | "\x1b[B"     | ""
  standings  | "\t"         | ""
  draft      | "p"          | "1"
  adding     | "a"          | "d"
  renaming   | "\tn"        | "x"
  forfeiting | "f"          | "d"
  confirming | "pc"         | "xx"
  why        | "w"          | "d"
}

test "no key that's pressed with Alt changes the tournament, leaves a dialog or quits" {
  run_as_written()
  (place, key) = (each(Place.all), u8(each(32..=127)))
  storage.create("club.json", two_rounds_in())
  Stdin.after(1s, place.lead_up)
  Stdin.after(2s, [27, key])
  Stdin.after(3s, place.stray)
  Stdin.after(4s, "\x03")
  expect main() == 130 and storage.load("club.json") == two_rounds_in()
}
