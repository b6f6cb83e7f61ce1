// These tests add, rename and withdraw players. In "Add players", nothing may act as a command.
import system { FakeDisk, FakeLog }
import extra/term_ui as ui
import /src/bench { Bench, after_a_win, down, escape, left, pasted }
import /src/helpers { club_named, club_of, two_rounds_in }
import /src/storage

with Fs, Disk, FileInfo, FileControl = FakeDisk.new(), Log = FakeLog.new()

test "players are added one after another, and a name's letters aren't commands" {
  var bench = Bench.new(club_of(0))
  expect bench.press("xn1").contains("Press a to add the players")
  expect bench.press("aQuinn 1\rxaq\r").contains("Saved: xaq plays from round 1.")
  expect bench.press("XAQ\r").contains("Someone already has that name.")
  expect bench.press(escape).contains("2 players")
  expect storage.load("club.json").players.map(player => player.name) == ["Quinn 1", "xaq"]
}

test "a latecomer joins the standings, and not the round that's being played" {
  var bench = Bench.new(two_rounds_in())
  expect bench.press("aFlo\r" + escape).contains("Flo 0 0 0 0") and bench.desk.dialog is none
  expect storage.load("club.json").rounds == two_rounds_in().rounds
}

test "x withdraws the chosen player, and brings them back" {
  var bench = Bench.new(two_rounds_in())
  expect bench.press("x").contains("Choose the player")
  expect bench.press(down).contains("x withdraw Dee")
  expect bench.press("x").contains("(out) Dee 1½")
  expect storage.load("club.json").active_players() == [0, 1, 2, 4]
  expect bench.press("x").contains("Saved: Dee is back from round 3.")
  expect storage.load("club.json") == two_rounds_in()
}

test "a misspelled name can be changed" {
  var bench = Bench.new(two_rounds_in())
  expect bench.press("\tnabel\r").contains("1 Ed 0–1 Annabel")
  expect storage.load("club.json").players[0].name == "Annabel"
}

test "a file with an empty JSON object is a new tournament, which takes its first player" {
  Fs.files["club.json"] = copy `{}`.bytes
  var bench = Bench.reopened()
  screen = bench.press("")
  expect screen.contains("0 players") and screen.contains("No round has been paired yet.")
  _ = bench.press("aAnn\r")
  expect storage.load("club.json") == club_named(["Ann"])
}

test "Enter on an empty name asks for one, and the next name is still a name" {
  var bench = after_a_win()
  asked = bench.press("aEd\r\r")
  _ = bench.press("Fred\r")
  saved = storage.load("club.json")
  expect saved.rounds[0].outcomes == [:first_won, none]
  expect saved.players[4..].map(player => player.name) == ["Ed", "Fred"]
  expect asked.contains("Type a name first.") and bench.inside("Add players") is not none
  expect not bench.press(escape).contains("Add players")
}

type Step =
  | key(u8)
  | enter
  | name
  | commands
  | move_about
  | paste_list
  | dismiss
  | fill_disk
  | change_file

type Steps = List<Step> where it.size <= 12

// True if a list or a failed save has a box of its own on top.
fn is_covered(bench: Bench) -> Bool {
  bench.inside("Add 2 players?") is not none or bench.inside("Not saved") is not none
}

fn act(edit bench: Bench, step: Step) {
  match step {
    // A Session can't be resumed after Ctrl-Z, so the desk goes on in a new one.
    :key(26) => {
      _ = bench.press("\x1a")
      bench.session = ui.Session.new((80, 24))
    }
    // Esc and Ctrl-C are the two ways out.
    :key(code) => if code is not 27 | 3 { _ = bench.press("{Char(code)}") }
    :enter => _ = bench.press("\r")
    :name => _ = bench.press("Fred {bench.desk.tournament.players.size}\r")
    :commands => _ = bench.press("d\txhpc\rq")
    :move_about => _ = bench.press("\t{down}{left}\x1b[<0;3;4M\x1b[<0;3;4m")
    :paste_list => _ = bench.press(pasted("Gus\nHal"))
    :dismiss => if is_covered(bench) { _ = bench.press(escape) }
    :fill_disk => Fs.free_bytes = 0
    :change_file => Fs.files["club.json"] = Fs.files["club.json"].replace("Dee", "Deedee")
  }
}

test "whatever is typed, and whether or not it's saved, only Esc leaves the box" (steps: Steps) {
  var bench = after_a_win()
  before = copy bench.desk.tournament
  _ = bench.press("a")
  for step in steps + [:dismiss, :dismiss] {
    act(edit bench, step)
    saved = storage.load("club.json")
    expect saved.rounds == before.rounds and saved.players_to_pair().size == saved.players.size
    expect bench.desk.draft is none and not bench.session.has_quit()
    expect is_covered(bench) or bench.inside("Add players") is not none
  }

  expect bench.press(escape).contains("q quit")
}

test "a name that can't be saved waits in the box, to be entered again" {
  var bench = after_a_win()
  room = Fs.free_bytes
  act(edit bench, each(Step.fill_disk, Step.change_file))
  expect bench.press("aFred\r").contains("That change wasn't saved.")
  _ = bench.press(escape)
  expect bench.inside("Add players")?.first() == "Fred"

  Fs.free_bytes = room
  expect bench.press("\r").contains("Saved: Fred plays from round 2.")
}
