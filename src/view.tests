// These tests type into the view, with no terminal.
import random
import system { FakeDisk, FakeLog }
import ./helpers { club_of, lineup_of, play }
import ./lineup { Lineup }
import ./model { byes_taken, every_lineup, repeated_games }
import ./standings
import ./storage
import ./tournament { Tournament }

with Fs, Disk, FileInfo, FileControl = FakeDisk.new(), Log = FakeLog.new()

const escape = "\x1b"
const down = "\x1b[B"
const right = "\x1b[C"
const left = "\x1b[D"

type Bench { desk: App, session: ui.Session }

fn Bench.new(club: Tournament, size: (Int, Int) = (80, 24)) -> Bench {
  storage.save("club.json", Tournament.new(), club)
  Bench { desk: App.new("club.json", club), session: ui.Session.new(size) }
}

// Types the keys, and returns the screen with each run of spaces squeezed to one.
fn Bench.press(edit self, keys: Str) -> Text {
  @session.send_keys(keys, uses_alt: false)
  frame = @session.render((edit provider) => with ui.View = edit provider { show(edit @desk) })
  frame.text().replace("\u{a0}", " ").lines().map(line => line.words().list().join(" ")).join("\n")
}

fn two_rounds_in() -> Tournament {
  var club = club_of(5)
  play(edit club, [(0, 1, :first_won), (2, 3, :draw)], bye: 4)
  play(edit club, [(4, 0, :second_won), (1, 2, none)], bye: 3)
  club
}

test "the desk opens on the latest round, beside the standings" {
  var bench = Bench.new(two_rounds_in())
  screen = bench.press("")
  expect screen.contains("Round 2 of 2: 1 result to come")
  expect screen.contains("1 Ed 0–1 Ann")
    and screen.contains("2 Bo · Cy")
    and screen.contains("Di bye")
  expect screen.contains("1 Ann 2 1 1 2") and screen.contains("2 Di 1½ ½ ¼ 0")
}

test "the arrows go through the rounds, and stop at each end" {
  var bench = Bench.new(two_rounds_in())
  expect bench.press(left + left).contains("Round 1 of 2: all results in")
  expect bench.press("").contains("2 Cy ½–½ Di")
  expect bench.press(right + right).contains("Round 2 of 2")
}

test "a screen of any size can be drawn" (columns: u8, rows: u8) {
  var bench = Bench.new(two_rounds_in(), (Int(columns), Int(rows)))
  _ = bench.press(down)
}

test "one key enters a result, and it's saved" {
  (key, outcome, notice) = each(
    ("1", tournament.Outcome.first_won, "Saved: Bo beat Cy."),
    ("2", tournament.Outcome.second_won, "Saved: Cy beat Bo."),
    ("d", tournament.Outcome.draw, "Saved: Bo drew with Cy."),
  )
  var bench = Bench.new(two_rounds_in())
  expect bench.press(down).contains("1 Bo won 2 Cy won d draw")
  screen = bench.press(key)
  expect screen.contains(notice) and screen.contains("all results in")
  expect storage.load("club.json").rounds[1].outcomes == [:second_won, outcome]
  expect not bench.press(down).contains("Saved")
}

test "correcting an old result updates the standings, and says what it replaced" {
  var bench = Bench.new(two_rounds_in())
  screen = bench.press(left + "2")
  expect screen.contains("Saved: Bo beat Ann. Before: Ann beat Bo.")
    and screen.contains("Bo 1 1 1 1")
  expect storage.load("club.json").rounds[1] == two_rounds_in().rounds[1]
  expect bench.press("0").contains("Round 1 of 2: 1 result to come")
}

test "the bye takes no result" {
  var bench = Bench.new(two_rounds_in())
  expect bench.press(down + down + "1").contains("needs no result")
  expect storage.load("club.json") == two_rounds_in()
}

test "a result that can't be saved isn't shown, and the warning outlasts further typing" {
  var bench = Bench.new(two_rounds_in())
  room = Fs.free_bytes
  Fs.free_bytes = 0
  expect bench.press(down + "1" + down + "2\r").contains("That change wasn't saved.")
  expect bench.press(escape).contains("2 Bo · Cy")

  Fs.free_bytes = room
  expect bench.press("1").contains("2 Bo 1–0 Cy")
}

test "a desk that's behind its file catches up, and overwrites nothing" {
  var bench = Bench.new(two_rounds_in()), elsewhere = two_rounds_in()
  elsewhere.record(1, 1, :draw)
  storage.save("club.json", two_rounds_in(), elsewhere)
  expect bench.press("1").contains("The file had changed")
  expect bench.press(escape).contains("2 Bo ½–½ Cy") and storage.load("club.json") == elsewhere
}

test "players are added one after another, and a name's letters aren't commands" {
  var bench = Bench.new(club_of(0))
  expect bench.press("xn1").contains("Press a to add the players")
  expect bench.press("aQuinn 1\rxaq\r").contains("Saved: xaq plays from round 1.")
  expect bench.press("XAQ\r").contains("Someone already has that name.")
  expect bench.press(escape).contains("2 players")
  expect storage.load("club.json").players.map(player => player.name) == ["Quinn 1", "xaq"]
}

test "a latecomer joins the standings, and not the round that's being played" {
  var bench = Bench.new(two_rounds_in())
  expect bench.press("aFlo\r\r").contains("Flo 0 0 0 0") and bench.desk.dialog is none
  expect storage.load("club.json").rounds == two_rounds_in().rounds
}

test "x withdraws the chosen player, and brings them back" {
  var bench = Bench.new(two_rounds_in())
  expect bench.press("x").contains("Choose the player")
  expect bench.press(down).contains("x withdraw Di")
  expect bench.press("x").contains("(out) Di 1½")
  expect storage.load("club.json").active_players() == [0, 1, 2, 4]
  expect bench.press("x").contains("Saved: Di is back from round 3.")
  expect storage.load("club.json") == two_rounds_in()
}

test "a misspelled name can be changed" {
  var bench = Bench.new(two_rounds_in())
  expect bench.press("\tnabel\r").contains("1 Ed 0–1 Annabel")
  expect storage.load("club.json").players[0].name == "Annabel"
}

test "p pairs a round, which is saved only when it's confirmed" {
  var bench = Bench.new(club_of(0))
  expect bench.press("aAnn\r\rp").contains("at least two active players")
  screen = bench.press("aBo\rCy\r\rp")
  expect screen.contains("Round 1: not confirmed yet") and screen.contains("1 Ann 0 v 0 Bo")
  expect bench.press("c").contains("1 board, and a bye for Cy.")
  expect bench.press(escape + "u").contains("No round has been paired")
  expect storage.load("club.json").rounds.is_empty()

  expect bench.press("pc\r").contains("Saved: round 1 is confirmed.")
  expect bench.press("2").contains("1 Ann 0–1 Bo")
  expect storage.load("club.json").rounds[0].lineup == lineup_of([(0, 1)], bye: 2)
}

test "picking two players swaps them, and p starts over" {
  var bench = Bench.new(club_of(5))
  expect bench.press("p2").contains("Ann 0 v 0 ▸Bo")
  expect bench.press(down + down + "1").contains("Swapped Bo and Ed.")
  expect bench.press("p").contains("Ann 0 v 0 Bo")
  _ = bench.press("1" + escape + "22" + "12" + down + "1" + down + "2c\r")
  expect storage.load("club.json").rounds[0].lineup == lineup_of([(1, 0), (4, 3)], bye: 2)
}

test "a swap into a rematch is flagged, and can't be confirmed" {
  var club = club_of(4)
  play(edit club, [(0, 1, :first_won), (2, 3, :second_won)])
  var bench = Bench.new(club)
  screen = bench.press("p1" + down + "1c")
  expect screen.contains("Bo rematch Ann") and screen.contains("Can't confirm a rematch")
  _ = bench.press("\r")
  expect storage.load("club.json") == club
}

test "a rematch that can't be avoided is announced before the round is confirmed" {
  var club = club_of(2)
  play(edit club, [(0, 1, :draw)])
  var bench = Bench.new(club)
  expect bench.press("p").contains("No complete pairing without a rematch exists.")
  expect bench.press("c").count("No complete pairing without a rematch exists.") == 2
  _ = bench.press("\r")
  expect storage.load("club.json").rounds[1].lineup == lineup_of([(1, 0)])
}

test "the draft follows a latecomer, a withdrawal or a correction" {
  var bench = Bench.new(two_rounds_in())
  expect bench.press("p12aFlo\r").contains("without your swaps.")
  expect bench.press("\rxx").contains("Flo is withdrawn from round 3. Round 3 is paired afresh.")
  expect bench.press("\t" + left + down + "1").contains("Bo beat Cy. Round 3 is paired afresh.")
  _ = bench.press("pc\r")
  expect storage.load("club.json").rounds[2].lineup.is_complete([0, 1, 2, 3, 4])
}

test "the draft goes when too few players are left for it" {
  var bench = Bench.new(club_of(2))
  expect bench.press("pxx").contains("No round has been paired")
}

test "swaps survive a look at an earlier round, and a failed save" {
  var bench = Bench.new(two_rounds_in())
  _ = bench.press("p12")
  swapped = bench.desk.lineup()
  room = Fs.free_bytes
  Fs.free_bytes = 0
  expect bench.press(left + "pc\r").contains("wasn't saved")
  Fs.free_bytes = room
  _ = bench.press(escape + "c\r")
  expect storage.load("club.json").rounds[2].lineup == swapped
}

test "w explains the selected board or bye, in a played round or a draft" {
  var bench = Bench.new(two_rounds_in())
  expect bench.press("w").contains("Why Ed and Ann?") and bench.press("").contains("Ann had 1.")
  expect bench.press(escape + down + down + "w").contains("Why does Di have the bye?")
  expect bench.press(escape + "pw").contains("Ann had 2.")
  expect not bench.press("w").contains("Why")
}

test "? explains the weights, the tiebreaks and the keys, and each page fits 80 by 24" {
  var bench = Bench.new(club_of(0))
  pairing = bench.press("?")
  expect pairing.contains("Score gap 100 × (gap in half points)²") and pairing.contains("Esc close")
  standings = bench.press(right)
  expect standings.contains("Buchholz: the sum") and standings.contains("Esc close")
  keys = bench.press(right)
  expect keys.contains("q Quit.") and keys.contains("Esc close")
  expect not bench.press(escape).contains("How the desk works")
}

test "a key that bounces while unpairing doesn't touch the round before" {
  var bench = Bench.new(two_rounds_in())
  expect bench.press("puu").contains("Round 2 of 2")
  expect storage.load("club.json") == two_rounds_in()
}

const key_groups =
  "1 2 d 0 p p c c\r c\r \r u w ? x \t n aZed\r\x1b \x1b \x1b \x1b[A \x1b[B \x1b[C \x1b[D \x1b[F"

// The model tries every lineup, so latecomers stop at this many players.
const most_players = 7

fn expect_fair(club: Tournament, lineup: Lineup) {
  expect lineup.players().sorted() == club.active_players()
  all = every_lineup(club.active_players())
  fresh = all.filter(other => repeated_games(club, other) == 0)
  expect fresh.is_empty() or repeated_games(club, lineup) == 0
  for other in if fresh.is_empty() { all } else { fresh } {
    expect byes_taken(club, lineup) <= byes_taken(club, other)
  }
}

test "the rules hold through a long evening of random keys" {
  groups = key_groups.split(' ').list()
  var rng = random.new(each(0..12)), bench = Bench.new(club_of(5))
  for _ in 0..400 {
    before = bench.desk.tournament
    keys = rng.choice(groups) else panic("there are keys")
    if keys.starts_with("a") and before.players.size == most_players { continue }
    _ = bench.press(keys)

    after = storage.load("club.json")
    expect bench.desk.tournament == after and bench.desk.standings == standings.rank(after)
    for at, round in before.rounds { expect after.rounds[at].lineup == round.lineup }
    for round in after.rounds[before.rounds.size..] { expect_fair(before, round.lineup) }
  }
}
