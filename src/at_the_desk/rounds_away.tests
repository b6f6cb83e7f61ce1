// These tests mark players as away for a round.
import system { FakeDisk, FakeLog }
import /src/bench {
  boards, choose, desk_with, down, marked, standings, standings_on_reopening, up, why,
}
import /src/storage

with Fs, Disk, FileInfo, FileControl = FakeDisk.new(), Log = FakeLog.new()

test "a player who's away isn't paired, gets ½ on confirming, and is back for the next round" {
  var bench = desk_with("Ann Bo Cy Dee Ed")
  choose(edit bench, "Bo")
  expect bench.press("").contains("h away for round 1")
  expect bench.press("h").contains("Saved: Bo is away for round 1.")
  expect marked(standings(edit bench)) == ["1 (away) Bo 0 0 0 0"]
  expect marked(standings_on_reopening()) == ["1 (away) Bo 0 0 0 0"]

  _ = bench.press("p")
  expect boards(edit bench) == ["1 Ann 0 v 0 Cy", "2 Dee 0 v 0 Ed", "Bo away"]
  _ = bench.press("c\r")
  expect boards(edit bench) == ["1 Ann · Cy", "2 Dee · Ed", "Bo away"]
  expect standings(edit bench)[0] == "1 Bo ½ 0 0 0"

  _ = bench.press("1" + down + "1p")
  expect boards(edit bench) == ["1 Dee 1 v 1 Ann", "2 Cy 0 v ½ Bo", "Ed bye"]
  expect bench.press(down + "2" + down + "1c\r").contains("Saved: round 2 is confirmed.")
  expect boards(edit bench)[2] == "Bo bye"
}

test "a mark pairs a waiting round afresh or drops it, and a withdrawal cancels it" {
  var bench = desk_with("Ann Bo Cy")
  _ = bench.press("p")
  choose(edit bench, "Cy")
  expect bench.press("h").contains("Round 1 is paired afresh.")
  expect boards(edit bench) == ["1 Ann 0 v 0 Bo", "Cy away"]

  choose(edit bench, "Bo")
  expect bench.press("h").contains("Your pairing of round 1 is dropped.")
  expect bench.press("p").contains("two active players who aren't away")
    and bench.desk.draft is none
  expect bench.press("h").contains("Saved: Bo is no longer away for round 1.")
  expect marked(standings(edit bench)) == ["1 (away) Cy 0 0 0 0"]

  choose(edit bench, "Cy")
  _ = bench.press("x")
  withdrawn = storage.load("club.json")
  expect bench.press("h").contains("Cy is withdrawn, and so can't be away.")
  expect storage.load("club.json") == withdrawn
  expect not bench.press("xp").contains("(away)")
  expect boards(edit bench) == ["1 Ann 0 v 0 Bo", "Cy bye"]
}

test "those who are away come after the bye, with a reason, and take no swap and no result" {
  var bench = desk_with("Ann Bo Cy Dee Ed")
  _ = bench.press("h" + up.repeat(4) + "hp")
  expect boards(edit bench) == ["1 Bo 0 v 0 Cy", "Dee bye", "Ann away", "Ed away"]
  expect bench.press("1" + down.repeat(3) + each("1", "2"))
    .contains("Ed is away, and can't be swapped.")
  reasons = why(edit bench)
  expect reasons.starts_with("Ed asked to be away for this round.")

  _ = bench.press("c\r" + down.repeat(3))
  expect boards(edit bench) == ["1 Bo · Cy", "Dee bye", "Ann away", "Ed away"]
  expect why(edit bench) == reasons
  expect bench.press(each("1", "f")).contains("A round away is worth ½, and needs no result.")
  expect bench.desk.dialog is none and storage.load("club.json").rounds[0].outcomes == [none]
}

test "withdrawing someone who's away takes them off the waiting round" {
  var bench = desk_with("Ann Bo Cy")
  expect bench.press("hp\tx").contains("Cy is withdrawn from round 1. Round 1 is paired afresh.")
  expect boards(edit bench) == ["1 Ann 0 v 0 Bo"]
}
