// These tests type into the view, with no terminal.
import system { FakeDisk, FakeLog }
import ./bench { Bench, down, escape, left, right }
import ./helpers { club_of, lineup_of, play, two_rounds_in }
import ./storage
import ./tournament

with Fs, Disk, FileInfo, FileControl = FakeDisk.new(), Log = FakeLog.new()

test "the desk opens on the latest round, beside the standings" {
  var bench = Bench.new(two_rounds_in())
  screen = bench.press("")
  expect screen.contains("Round 2 of 2: 1 result to come")
  expect screen.contains("1 Ed 0–1 Ann")
    and screen.contains("2 Bo · Cy")
    and screen.contains("Dee bye")
  expect screen.contains("1 Ann 2 1 1 2") and screen.contains("2 Dee 1½ ½ ¼ 0")
}

test "the arrows go through the rounds, and stop at each end" {
  var bench = Bench.new(two_rounds_in())
  expect bench.press(left + left).contains("Round 1 of 2: all results in")
  expect bench.press("").contains("2 Cy ½–½ Dee")
  expect bench.press(right + right).contains("Round 2 of 2")
}

test "a screen of any size can be drawn" (columns: u8, rows: u8) {
  var bench = Bench.new(two_rounds_in(), (Int(columns), Int(rows)))
  _ = bench.press(down)
}

test "one key enters a result, and it's saved" {
  (key, outcome, notice) = each(
    ("1", tournament.Outcome.first_won, "Saved: Bo beat Cy."),
    ("2", tournament.Outcome.second_won, "Saved: Cy beat Bo."),
    ("d", tournament.Outcome.draw, "Saved: Bo drew with Cy."),
  )
  var bench = Bench.new(two_rounds_in())
  expect bench.press(down).contains("1 Bo won 2 Cy won d draw")
  screen = bench.press(key)
  expect screen.contains(notice) and screen.contains("all results in")
  expect storage.load("club.json").rounds[1].outcomes == [:second_won, outcome]
  expect not bench.press(down).contains("Saved")
}

test "correcting an old result updates the standings, and says what it replaced" {
  var bench = Bench.new(two_rounds_in())
  screen = bench.press(left + "2")
  expect screen.contains("Saved: Bo beat Ann. Before: Ann beat Bo.")
    and screen.contains("Bo 1 1 1 1")
  expect storage.load("club.json").rounds[1] == two_rounds_in().rounds[1]
  expect bench.press("0").contains("Round 1 of 2: 1 result to come")
}

test "the bye takes no result" {
  var bench = Bench.new(two_rounds_in())
  expect bench.press(down + down + "1").contains("needs no result")
  expect storage.load("club.json") == two_rounds_in()
}

test "a result key in the standings enters nothing, and says how to get to the boards" {
  key = each("1", "2", "d", "0", "f")
  var bench = Bench.new(club_of(2))
  expect bench.press(key).contains("There are no boards yet. Press p")
  _ = bench.press("pc\rd")
  expect bench.press("\t{key}").contains("Press Tab to get back to them.")
  expect storage.load("club.json").rounds[0].outcomes == [:draw] and bench.desk.dialog is none
  expect bench.press("\t1").contains("Saved: Ann beat Bo.")
}

test "a result that can't be saved isn't shown, and the warning outlasts further typing" {
  var bench = Bench.new(two_rounds_in())
  room = Fs.free_bytes
  Fs.free_bytes = 0
  expect bench.press(down + "1" + down + "2\r").contains("That change wasn't saved.")
  expect bench.press(escape).contains("2 Bo · Cy")

  Fs.free_bytes = room
  expect bench.press("1").contains("2 Bo 1–0 Cy")
}

test "a desk that's behind its file catches up, and overwrites nothing" {
  var bench = Bench.new(two_rounds_in()), elsewhere = two_rounds_in()
  elsewhere.record(1, 1, :draw)
  storage.save("club.json", two_rounds_in(), elsewhere)
  expect bench.press("1").contains("The file had changed")
  expect bench.press(escape).contains("2 Bo ½–½ Cy") and storage.load("club.json") == elsewhere
}

test "a result that's entered again after catching up goes to the same game" {
  var bench = Bench.new(two_rounds_in()), elsewhere = two_rounds_in()
  elsewhere.record(1, 0, :first_won)
  storage.save("club.json", two_rounds_in(), elsewhere)
  expect bench.press(down + "d").contains("The file had changed")
  _ = bench.press(escape + "d")
  expect storage.load("club.json").rounds[1].outcomes == [:first_won, :draw]
}

test "a withdrawal that's made again after catching up is of the same player" {
  var bench = Bench.new(two_rounds_in()), elsewhere = two_rounds_in()
  elsewhere.record(1, 1, :draw)
  storage.save("club.json", two_rounds_in(), elsewhere)
  expect not bench.press("\t" + down + "x").contains("gone")
  expect bench.press(escape + "x").contains("Saved: Dee is withdrawn")
}

test "a withdrawal that the file holds already isn't called unsaved" {
  var bench = Bench.new(two_rounds_in())
  _ = bench.press("\t")

  // The disk fails at the last step of the save, and is then put right.
  Fs.syncs_before_failure = 1
  expect bench.press("x").contains("the system reported an error")
  Fs.syncs_before_failure = none
  expect bench.press(escape + "x").contains("Saved: Ann is withdrawn")
  expect storage.load("club.json").active_players() == [1, 2, 3, 4]
}

test "catching up keeps the swaps if it can, and says so if it can't" {
  var bench = Bench.new(two_rounds_in()), elsewhere = two_rounds_in()
  _ = bench.press("p12")
  swapped = bench.lineup()
  (change, sequel) = each(
    ("name", "what's in it."),
    ("result", "Round 3 is paired afresh, without your swaps."),
    ("round", "Your pairing of round 3 is dropped."),
  )
  match change {
    "name" => elsewhere.rename(0, "Annabel")
    "result" => elsewhere.record(1, 1, :draw)
    else => play(edit elsewhere, [(0, 2, none), (3, 4, none)], bye: 1)
  }

  storage.save("club.json", two_rounds_in(), elsewhere)
  _ = bench.press("c\r")
  expect bench.words_in("Not saved").ends_with("{sequel} Esc close")
  expect (bench.lineup() == swapped) == (change == "name")
  expect (bench.desk.shown_draft() is none) == (change == "round")
}

test "the desk says so if its file has lost a round or a player" {
  var bench = Bench.new(two_rounds_in()), other_pairings = club_of(5)
  for _ in 0..2 {
    play(edit other_pairings, [(0, 2, none), (1, 3, none)], bye: 4)
  }

  _ = bench.press("aFlo\r" + escape + down + down)
  _ = other_pairings.add_player("Flo")
  storage.save(
    "club.json",
    bench.desk.tournament,
    each(club_of(0), club_of(6), other_pairings, two_rounds_in()),
  )
  _ = bench.press("xx")
  expect bench.words_in("Not saved").contains("are gone from it")
  expect bench.press(escape).contains("Standings") and bench.desk.dialog is none
}

test "players are added one after another, and a name's letters aren't commands" {
  var bench = Bench.new(club_of(0))
  expect bench.press("xn1").contains("Press a to add the players")
  expect bench.press("aQuinn 1\rxaq\r").contains("Saved: xaq plays from round 1.")
  expect bench.press("XAQ\r").contains("Someone already has that name.")
  expect bench.press(escape).contains("2 players")
  expect storage.load("club.json").players.map(player => player.name) == ["Quinn 1", "xaq"]
}

test "a latecomer joins the standings, and not the round that's being played" {
  var bench = Bench.new(two_rounds_in())
  expect bench.press("aFlo\r" + escape).contains("Flo 0 0 0 0") and bench.desk.dialog is none
  expect storage.load("club.json").rounds == two_rounds_in().rounds
}

test "x withdraws the chosen player, and brings them back" {
  var bench = Bench.new(two_rounds_in())
  expect bench.press("x").contains("Choose the player")
  expect bench.press(down).contains("x withdraw Dee")
  expect bench.press("x").contains("(out) Dee 1½")
  expect storage.load("club.json").active_players() == [0, 1, 2, 4]
  expect bench.press("x").contains("Saved: Dee is back from round 3.")
  expect storage.load("club.json") == two_rounds_in()
}

test "a misspelled name can be changed" {
  var bench = Bench.new(two_rounds_in())
  expect bench.press("\tnabel\r").contains("1 Ed 0–1 Annabel")
  expect storage.load("club.json").players[0].name == "Annabel"
}

test "p pairs a round, which is saved only when it's confirmed" {
  var bench = Bench.new(club_of(0))
  expect bench.press("aAnn\r" + escape + "p").contains("at least two active players")
  screen = bench.press("aBo\rCy\r" + escape + "p")
  expect screen.contains("Round 1: not confirmed yet") and screen.contains("1 Ann 0 v 0 Bo")
  expect bench.press("c").contains("1 board, and a bye for Cy.")
  expect bench.press(escape + "u").contains("No round has been paired")
  expect storage.load("club.json").rounds.is_empty()

  expect bench.press("pc\r").contains("Saved: round 1 is confirmed.")
  expect bench.press("2").contains("1 Ann 0–1 Bo")
  expect storage.load("club.json").rounds[0].lineup == lineup_of([(0, 1)], bye: 2)
}

test "picking two players swaps them, and p starts over" {
  var bench = Bench.new(club_of(5))
  expect bench.press("p2").contains("Ann 0 v 0 ▸Bo")
  expect bench.press(down + down + "1").contains("Swapped Bo and Ed.")
  expect bench.press("p").contains("Ann 0 v 0 Bo")
  _ = bench.press("1" + escape + "22" + "12" + down + "1" + down + "2c\r")
  expect storage.load("club.json").rounds[0].lineup == lineup_of([(1, 0), (4, 3)], bye: 2)
}

test "a swap into a rematch is flagged, and can't be confirmed" {
  var club = club_of(4)
  play(edit club, [(0, 1, :first_won), (2, 3, :second_won)])
  var bench = Bench.new(club)
  screen = bench.press("p1" + down + "1c")
  expect screen.contains("Bo rematch Ann") and screen.contains("Can't confirm a rematch")
  _ = bench.press("\r")
  expect storage.load("club.json") == club
}

test "a rematch that can't be avoided is announced before the round is confirmed" {
  var club = club_of(2)
  play(edit club, [(0, 1, :draw)])
  var bench = Bench.new(club)
  expect bench.press("p").contains("No complete pairing without a rematch exists.")
  expect bench.press("c").count("No complete pairing without a rematch exists.") == 2
  _ = bench.press("\r")
  expect storage.load("club.json").rounds[1].lineup == lineup_of([(1, 0)])
}

test "the announcement isn't crowded off the screen by long names or other warnings" {
  var club = club_of(21)
  for id in 0..21 { club.rename(id, "{id} {"Wolfgang ".repeat(100)}") }

  // This is a whole round robin, with no results.
  for bye in 0..21 {
    boards = List.filled_by(10, at => (Size((bye + at + 1) % 21), Size((bye + 20 - at) % 21)))
    club.add_round(lineup_of(boards, bye))
  }

  var bench = Bench.new(club)
  expect bench.press("p").contains("No complete pairing without a rematch exists.")
  _ = bench.press("c")
  question = bench.inside("Confirm round 22?") else []
  expect question[0].starts_with("No complete pairing without a rematch exists.")
}

test "the draft follows a latecomer, a withdrawal or a correction" {
  var bench = Bench.new(two_rounds_in())
  expect bench.press("p12aFlo\r").contains("without your swaps.")
  expect bench.press(escape + "xx")
    .contains("Flo is withdrawn from round 3. Round 3 is paired afresh.")
  expect bench.press("\t" + left + down + "1").contains("Bo beat Cy. Round 3 is paired afresh.")
  _ = bench.press("pc\r")
  expect storage.load("club.json").rounds[2].lineup.is_complete([0, 1, 2, 3, 4])
}

test "the draft goes when too few players are left for it" {
  var bench = Bench.new(club_of(2))
  screen = bench.press("pxx")
  expect screen.contains("No round has been paired")
    and screen.contains("Your pairing of round 1 is dropped.")
}

test "swaps survive a look at an earlier round, and a failed save" {
  var bench = Bench.new(two_rounds_in())
  _ = bench.press("p12")
  swapped = bench.lineup()
  room = Fs.free_bytes
  Fs.free_bytes = 0
  expect bench.press(left + "pc\r").contains("wasn't saved")
  Fs.free_bytes = room
  _ = bench.press(escape + "c\r")
  expect storage.load("club.json").rounds[2].lineup == swapped
}

test "w explains the selected board or bye, in a played round or a draft" {
  var bench = Bench.new(two_rounds_in())
  expect bench.press("w").contains("Why Ed and Ann?") and bench.press("").contains("Ann had 1.")
  expect bench.press(escape + down + down + "w").contains("Why does Dee have the bye?")
  expect bench.press(escape + "pw").contains("Ann had 2.")
  expect not bench.press("w").contains("Why")
}

test "? explains the weights, the tiebreaks and the keys, and each page fits 80 by 24" {
  var bench = Bench.new(club_of(0))
  pairing = bench.press("?")
  expect pairing.contains("Score gap 100 × (gap in half points)²") and pairing.contains("Esc close")
  expect pairing.contains("3. Nobody over the side limit")
  standings = bench.press(right)
  expect standings.contains("Buchholz: the sum") and standings.contains("Esc close")
  keys = bench.press(right)
  expect keys.contains("q Quit.") and keys.contains("Esc close")
  absences = bench.press(right)
  expect absences.contains("never played") and absences.contains("Esc close")
  limit = bench.press(right)
  expect limit.contains("A seat puts a player over the side limit") and limit.contains("Esc close")
  expect limit.contains("judged with the better sides") and limit.contains("press 1, then 2.")
  expect not bench.press(escape).contains("How the desk works")
}

test "a key that bounces while unpairing doesn't touch the round before" {
  var bench = Bench.new(two_rounds_in())
  expect bench.press("puu").contains("Round 2 of 2")
  expect storage.load("club.json") == two_rounds_in()
}
