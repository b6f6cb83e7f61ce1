// These tests pair a round, swap its players and confirm it.
import system { FakeDisk, FakeLog }
import /src/bench { Bench, down, escape, left }
import /src/helpers { club_of, lineup_of, play, two_rounds_in }
import /src/storage

with Fs, Disk, FileInfo, FileControl = FakeDisk.new(), Log = FakeLog.new()

test "p pairs a round, which is saved only when it's confirmed" {
  var bench = Bench.new(club_of(0))
  expect bench.press("aAnn\r" + escape + "p").contains("at least two active players")
  screen = bench.press("aBo\rCy\r" + escape + "p")
  expect screen.contains("Round 1: not confirmed yet") and screen.contains("1 Ann 0 v 0 Bo")
  expect bench.press("c").contains("1 board, and a bye for Cy.")
  expect bench.press(escape + "u").contains("No round has been paired")
  expect storage.load("club.json").rounds.is_empty()

  expect bench.press("pc\r").contains("Saved: round 1 is confirmed.")
  expect bench.press("2").contains("1 Ann 0–1 Bo")
  expect storage.load("club.json").rounds[0].lineup == lineup_of([(0, 1)], bye: 2)
}

test "picking two players swaps them, and p starts over" {
  var bench = Bench.new(club_of(5))
  expect bench.press("p2").contains("Ann 0 v 0 ▸Bo")
  expect bench.press(down + down + "1").contains("Swapped Bo and Ed.")
  expect bench.press("p").contains("Ann 0 v 0 Bo")
  _ = bench.press("1" + escape + "22" + "12" + down + "1" + down + "2c\r")
  expect storage.load("club.json").rounds[0].lineup == lineup_of([(1, 0), (4, 3)], bye: 2)
}

test "a swap into a rematch is flagged, and can't be confirmed" {
  var club = club_of(4)
  play(edit club, [(0, 1, :first_won), (2, 3, :second_won)])
  var bench = Bench.new(club)
  screen = bench.press("p1" + down + "1c")
  expect screen.contains("Bo rematch Ann") and screen.contains("Can't confirm a rematch")
  _ = bench.press("\r")
  expect storage.load("club.json") == club
}

test "a rematch that can't be avoided is announced before the round is confirmed" {
  var club = club_of(2)
  play(edit club, [(0, 1, :draw)])
  var bench = Bench.new(club)
  expect bench.press("p").contains("No complete pairing without a rematch exists.")
  expect bench.press("c").count("No complete pairing without a rematch exists.") == 2
  _ = bench.press("\r")
  expect storage.load("club.json").rounds[1].lineup == lineup_of([(1, 0)])
}

test "the announcement isn't crowded off the screen by long names or other warnings" {
  var club = club_of(21)
  for id in 0..21 { club.rename(id, "{id} {"Wolfgang ".repeat(100)}") }

  // This is a whole round robin, with no results.
  for bye in 0..21 {
    boards = List.filled_by(10, at => (Size((bye + at + 1) % 21), Size((bye + 20 - at) % 21)))
    club.add_round(lineup_of(boards, bye))
  }

  var bench = Bench.new(club)
  expect bench.press("p").contains("No complete pairing without a rematch exists.")
  _ = bench.press("c")
  question = bench.inside("Confirm round 22?") else []
  expect question[0].starts_with("No complete pairing without a rematch exists.")
}

test "the draft follows a latecomer, a withdrawal or a correction" {
  var bench = Bench.new(two_rounds_in())
  expect bench.press("p12aFlo\r").contains("without your swaps.")
  expect bench.press(escape + "xx")
    .contains("Flo is withdrawn from round 3. Round 3 is paired afresh.")
  expect bench.press("\t" + left + down + "1").contains("Bo beat Cy. Round 3 is paired afresh.")
  _ = bench.press("pc\r")
  expect storage.load("club.json").rounds[2].lineup.is_complete([0, 1, 2, 3, 4])
}

test "the draft goes when too few players are left for it" {
  var bench = Bench.new(club_of(2))
  screen = bench.press("pxx")
  expect screen.contains("No round has been paired")
    and screen.contains("Your pairing of round 1 is dropped.")
}

test "swaps survive a look at an earlier round, and a failed save" {
  var bench = Bench.new(two_rounds_in())
  _ = bench.press("p12")
  swapped = bench.lineup()
  room = Fs.free_bytes
  Fs.free_bytes = 0
  expect bench.press(left + "pc\r").contains("wasn't saved")
  Fs.free_bytes = room
  _ = bench.press(escape + "c\r")
  expect storage.load("club.json").rounds[2].lineup == swapped
}

test "a key that bounces while unpairing doesn't touch the round before" {
  var bench = Bench.new(two_rounds_in())
  expect bench.press("puu").contains("Round 2 of 2")
  expect storage.load("club.json") == two_rounds_in()
}
