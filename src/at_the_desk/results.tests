// These tests enter, correct and clear the results of games that were played.
import system { FakeDisk, FakeLog }
import /src/bench { Bench, down, escape, left }
import /src/helpers { club_of, two_rounds_in }
import /src/storage
import /src/tournament { Outcome }

with Fs, Disk, FileInfo, FileControl = FakeDisk.new(), Log = FakeLog.new()

test "one key enters a result, and it's saved" {
  (key, outcome, notice) = each(
    ("1", Outcome.first_won, "Saved: Bo beat Cy."),
    ("2", Outcome.second_won, "Saved: Cy beat Bo."),
    ("d", Outcome.draw, "Saved: Bo drew with Cy."),
  )
  var bench = Bench.new(two_rounds_in())
  expect bench.press(down).contains("1 Bo won 2 Cy won d draw")
  screen = bench.press(key)
  expect screen.contains(notice) and screen.contains("all results in")
  expect storage.load("club.json").rounds[1].outcomes == [:second_won, outcome]
  expect not bench.press(down).contains("Saved")
}

test "correcting an old result updates the standings, and says what it replaced" {
  var bench = Bench.new(two_rounds_in())
  screen = bench.press(left + "2")
  expect screen.contains("Saved: Bo beat Ann. Before: Ann beat Bo.")
    and screen.contains("Bo 1 1 1 1")
  expect storage.load("club.json").rounds[1] == two_rounds_in().rounds[1]
  expect bench.press("0").contains("Round 1 of 2: 1 result to come")
}

test "the bye takes no result" {
  var bench = Bench.new(two_rounds_in())
  expect bench.press(down + down + "1").contains("needs no result")
  expect storage.load("club.json") == two_rounds_in()
}

test "a result key in the standings enters nothing, and says how to get to the boards" {
  key = each("1", "2", "d", "0", "f")
  var bench = Bench.new(club_of(2))
  expect bench.press(key).contains("There are no boards yet. Press p")
  _ = bench.press("pc\rd")
  expect bench.press("\t{key}").contains("Press Tab to get back to them.")
  expect storage.load("club.json").rounds[0].outcomes == [:draw] and bench.desk.dialog is none
  expect bench.press("\t1").contains("Saved: Ann beat Bo.")
}

test "a result that can't be saved isn't shown, and the warning outlasts further typing" {
  var bench = Bench.new(two_rounds_in())
  room = Fs.free_bytes
  Fs.free_bytes = 0
  expect bench.press(down + "1" + down + "2\r").contains("That change wasn't saved.")
  expect bench.press(escape).contains("2 Bo · Cy")

  Fs.free_bytes = room
  expect bench.press("1").contains("2 Bo 1–0 Cy")
}
