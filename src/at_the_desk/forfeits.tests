// These tests enter forfeits, and read what the desk says of those who were absent.
import system { FakeDisk, FakeLog }
import /src/bench {
  Bench, boards, desk_with, down, escape, left, right, standings, standings_on_reopening, why,
}
import /src/draft { Draft }
import /src/helpers { club_of }
import /src/storage

with Fs, Disk, FileInfo, FileControl = FakeDisk.new(), Log = FakeLog.new()

test "f names the players, and 1, 2 or b enters the forfeit" {
  (key, row, news) = each(
    ("1", "1 Ann 1F–0F Bo", "Saved: Ann beat Bo by forfeit."),
    ("2", "1 Ann 0F–1F Bo", "Saved: Bo beat Ann by forfeit."),
    ("b", "1 Ann 0F–0F Bo", "Saved: Ann and Bo were both absent."),
  )
  var bench = desk_with("Ann Bo")
  expect bench.press("pc\r").contains("f forfeit")
  _ = bench.press("f")
  expect bench.inside("Forfeit on board 1")
    == ["1 Ann wins by forfeit", "2 Bo wins by forfeit", "b Both are absent", "Esc no change"]
  expect bench.press(key).contains(news) and boards(edit bench) == [row]
  expect bench.press("0").contains("1 result to come") and boards(edit bench) == ["1 Ann · Bo"]
}

test "only a confirmed game can be forfeited" {
  var bench = desk_with("Ann Bo Cy")
  _ = bench.press("pf")
  expect bench.desk.dialog is none
  expect bench.press("c\r" + down + "f").contains("needs no result") and bench.desk.dialog is none
}

test "a forfeit that can't be saved isn't shown" {
  var bench = desk_with("Ann Bo")
  _ = bench.press("pc\r")
  Fs.free_bytes = 0
  expect bench.press("f1").contains("That change wasn't saved.")
  _ = bench.press(escape)
  expect boards(edit bench) == ["1 Ann · Bo"]
    and storage.load("club.json").rounds[0].outcomes == [none]
}

test "a forfeit scores its point and no tiebreak, until it's corrected to a played game" {
  var bench = desk_with("Ann Bo Cy Dee")
  expect bench.press("pc\rf1" + down + "1").contains("all results in")
  expect boards(edit bench) == ["1 Ann 1F–0F Bo", "2 Cy 1–0 Dee"]
  expected: List<Text> = ["1 Cy 1 0 0 1", "2 Ann 1 0 0 0", "3 Dee 0 1 0 0", "4 Bo 0 0 0 0"]
  expect standings(edit bench) == expected and standings_on_reopening() == expected

  bench = Bench.reopened()
  _ = bench.press("1")
  expect standings(edit bench) == ["1 Ann 1 0 0 1", "1 Cy 1 0 0 1", "3 Bo 0 1 0 0", "3 Dee 0 1 0 0"]
}

test "a forfeit win raises the penalty for a bye, which is still a first one" {
  var bench = desk_with("Ann Bo Cy")
  _ = bench.press("pc\rf1p")
  expect boards(edit bench) == ["1 Ann 1 v 1 Cy", "Bo bye"]

  _ = bench.press("1" + down + "1")
  reasons = why(edit bench)
  expect reasons.contains("It's their first bye. Penalty 4400 of")
  expect reasons.contains("bye's score gap 400, bye before a game 2000, bye's forfeit wins 2000.")
  expect bench.press("c\r").contains("Saved: round 2 is confirmed.")
  expect boards(edit bench) == ["1 Bo · Cy", "Ann bye"]
}

test "a forfeit isn't a meeting, and correcting it leaves the next round's reasons alone" {
  var bench = desk_with("Ann Bo")
  screen = bench.press("pc\rf2p")
  expect not screen.lower_ascii().contains("rematch") and screen.contains("Absent in round 1: Ann.")
  reasons = why(edit bench)
  expect reasons.contains("They hadn't met. Penalty 400 of the round's 400: score gap 400.")

  _ = bench.press("c\r")
  paired = boards(edit bench)
  expect bench.press(left + "d").contains("is now a rematch.")
  _ = bench.press(escape + right)
  expect standings(edit bench) == ["1 Ann ½ ½ ¼ 0", "1 Bo ½ ½ ¼ 0"]
  expect boards(edit bench) == paired and why(edit bench) == reasons

  bench = Bench.reopened()
  expect why(edit bench) == reasons
  expect bench.press("dp").contains("No complete pairing without a rematch exists.")
}

test "two absent players score nothing, and are named before the next round is confirmed" {
  var bench = desk_with("Ann Bo Cy Dee")
  _ = bench.press("pc\r")
  before = storage.load("club.json")
  _ = bench.press("f" + escape)
  expect bench.desk.dialog is none and storage.load("club.json") == before

  _ = bench.press("fb" + down + "d")
  expect boards(edit bench) == ["1 Ann 0F–0F Bo", "2 Cy ½–½ Dee"]
  expect standings(edit bench) == ["1 Cy ½ ½ ¼ 0", "1 Dee ½ ½ ¼ 0", "3 Ann 0 0 0 0", "3 Bo 0 0 0 0"]

  expect bench.press("p").contains("Absent in round 1: Ann, Bo.")
  expect why(edit bench).contains("of the round's 200")
  _ = bench.press("c")
  expect bench.words_in("Confirm round 2?").contains("Absent in round 1: Ann, Bo.")
  expect bench.press("\r").contains("Saved: round 2 is confirmed.")
}

test "a long list of absent players doesn't crowd the missing results out of the question" {
  var club = club_of(200)
  club.add_round(Draft.new(club).lineup)
  for board in 1..100 { club.record(0, board, :both_absent) }
  var bench = Bench.new(club)
  _ = bench.press("pc")
  question = bench.words_in("Confirm round 2?")
  expect question.contains("Results are missing (1 in round 1).")
  expect question.contains("Absent in round 1: Cy, Dee, Ed,")
}
