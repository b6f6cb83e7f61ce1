// These tests type in forfeits and rounds away, and take rounds back, at 80 by 24 and on a new
// file.
import system { FakeDisk, FakeLog }
import /src/bench { Bench, boards, choose, down, escape, left, right, standings, up, why }
import /src/draft { Draft }
import /src/helpers { club_of }
import /src/storage

with Fs, Disk, FileInfo, FileControl = FakeDisk.new(), Log = FakeLog.new()

fn desk_with(names: Str) -> Bench {
  var bench = Bench.new(club_of(0))
  _ = bench.press("a{names.replace(" ", "\r")}\r" + escape)
  bench
}

fn standings_on_reopening() -> List<Text> {
  var bench = Bench.reopened()
  standings(edit bench)
}

fn marked(rows: [Text]) -> List<Text> { rows.filter(row => row.contains("(away)")) }

test "f names the players, and 1, 2 or b enters the forfeit" {
  (key, row, news) = each(
    ("1", "1 Ann 1F–0F Bo", "Saved: Ann beat Bo by forfeit."),
    ("2", "1 Ann 0F–1F Bo", "Saved: Bo beat Ann by forfeit."),
    ("b", "1 Ann 0F–0F Bo", "Saved: Ann and Bo were both absent."),
  )
  var bench = desk_with("Ann Bo")
  expect bench.press("pc\r").contains("f forfeit")
  _ = bench.press("f")
  expect bench.inside("Forfeit on board 1")
    == ["1 Ann wins by forfeit", "2 Bo wins by forfeit", "b Both are absent", "Esc no change"]
  expect bench.press(key).contains(news) and boards(edit bench) == [row]
  expect bench.press("0").contains("1 result to come") and boards(edit bench) == ["1 Ann · Bo"]
}

test "only a confirmed game can be forfeited" {
  var bench = desk_with("Ann Bo Cy")
  _ = bench.press("pf")
  expect bench.desk.dialog is none
  expect bench.press("c\r" + down + "f").contains("needs no result") and bench.desk.dialog is none
}

test "a forfeit that can't be saved isn't shown" {
  var bench = desk_with("Ann Bo")
  _ = bench.press("pc\r")
  Fs.free_bytes = 0
  expect bench.press("f1").contains("That change wasn't saved.")
  _ = bench.press(escape)
  expect boards(edit bench) == ["1 Ann · Bo"]
    and storage.load("club.json").rounds[0].outcomes == [none]
}

test "a forfeit scores its point and no tiebreak, until it's corrected to a played game" {
  var bench = desk_with("Ann Bo Cy Dee")
  expect bench.press("pc\rf1" + down + "1").contains("all results in")
  expect boards(edit bench) == ["1 Ann 1F–0F Bo", "2 Cy 1–0 Dee"]
  expected: List<Text> = ["1 Cy 1 0 0 1", "2 Ann 1 0 0 0", "3 Dee 0 1 0 0", "4 Bo 0 0 0 0"]
  expect standings(edit bench) == expected and standings_on_reopening() == expected

  bench = Bench.reopened()
  _ = bench.press("1")
  expect standings(edit bench) == ["1 Ann 1 0 0 1", "1 Cy 1 0 0 1", "3 Bo 0 1 0 0", "3 Dee 0 1 0 0"]
}

test "a forfeit win raises the penalty for a bye, which is still a first one" {
  var bench = desk_with("Ann Bo Cy")
  _ = bench.press("pc\rf1p")
  expect boards(edit bench) == ["1 Ann 1 v 1 Cy", "Bo bye"]

  _ = bench.press("1" + down + "1")
  reasons = why(edit bench)
  expect reasons.contains("It's their first bye. Penalty 4400 of")
  expect reasons.contains("bye's score gap 400, bye before a game 2000, bye's forfeit wins 2000.")
  expect bench.press("c\r").contains("Saved: round 2 is confirmed.")
  expect boards(edit bench) == ["1 Bo · Cy", "Ann bye"]
}

test "a forfeit isn't a meeting, and correcting it leaves the next round's reasons alone" {
  var bench = desk_with("Ann Bo")
  screen = bench.press("pc\rf2p")
  expect not screen.lower_ascii().contains("rematch") and screen.contains("Absent in round 1: Ann.")
  reasons = why(edit bench)
  expect reasons.contains("They hadn't met. Penalty 400 of the round's 400: score gap 400.")

  _ = bench.press("c\r")
  paired = boards(edit bench)
  expect bench.press(left + "d").contains("is now a rematch.")
  _ = bench.press(escape + right)
  expect standings(edit bench) == ["1 Ann ½ ½ ¼ 0", "1 Bo ½ ½ ¼ 0"]
  expect boards(edit bench) == paired and why(edit bench) == reasons

  bench = Bench.reopened()
  expect why(edit bench) == reasons
  expect bench.press("dp").contains("No complete pairing without a rematch exists.")
}

test "two absent players score nothing, and are named before the next round is confirmed" {
  var bench = desk_with("Ann Bo Cy Dee")
  _ = bench.press("pc\r")
  before = storage.load("club.json")
  _ = bench.press("f" + escape)
  expect bench.desk.dialog is none and storage.load("club.json") == before

  _ = bench.press("fb" + down + "d")
  expect boards(edit bench) == ["1 Ann 0F–0F Bo", "2 Cy ½–½ Dee"]
  expect standings(edit bench) == ["1 Cy ½ ½ ¼ 0", "1 Dee ½ ½ ¼ 0", "3 Ann 0 0 0 0", "3 Bo 0 0 0 0"]

  expect bench.press("p").contains("Absent in round 1: Ann, Bo.")
  expect why(edit bench).contains("of the round's 200")
  _ = bench.press("c")
  expect bench.words_in("Confirm round 2?").contains("Absent in round 1: Ann, Bo.")
  expect bench.press("\r").contains("Saved: round 2 is confirmed.")
}

test "a player who's away isn't paired, gets ½ on confirming, and is back for the next round" {
  var bench = desk_with("Ann Bo Cy Dee Ed")
  choose(edit bench, "Bo")
  expect bench.press("").contains("h away for round 1")
  expect bench.press("h").contains("Saved: Bo is away for round 1.")
  expect marked(standings(edit bench)) == ["1 (away) Bo 0 0 0 0"]
  expect marked(standings_on_reopening()) == ["1 (away) Bo 0 0 0 0"]

  _ = bench.press("p")
  expect boards(edit bench) == ["1 Ann 0 v 0 Cy", "2 Dee 0 v 0 Ed", "Bo away"]
  _ = bench.press("c\r")
  expect boards(edit bench) == ["1 Ann · Cy", "2 Dee · Ed", "Bo away"]
  expect standings(edit bench)[0] == "1 Bo ½ 0 0 0"

  _ = bench.press("1" + down + "1p")
  expect boards(edit bench) == ["1 Dee 1 v 1 Ann", "2 Cy 0 v ½ Bo", "Ed bye"]
  expect bench.press(down + "2" + down + "1c\r").contains("Saved: round 2 is confirmed.")
  expect boards(edit bench)[2] == "Bo bye"
}

test "a mark pairs a waiting round afresh or drops it, and a withdrawal cancels it" {
  var bench = desk_with("Ann Bo Cy")
  _ = bench.press("p")
  choose(edit bench, "Cy")
  expect bench.press("h").contains("Round 1 is paired afresh.")
  expect boards(edit bench) == ["1 Ann 0 v 0 Bo", "Cy away"]

  choose(edit bench, "Bo")
  expect bench.press("h").contains("Your pairing of round 1 is dropped.")
  expect bench.press("p").contains("two active players who aren't away")
    and bench.desk.draft is none
  expect bench.press("h").contains("Saved: Bo is no longer away for round 1.")
  expect marked(standings(edit bench)) == ["1 (away) Cy 0 0 0 0"]

  choose(edit bench, "Cy")
  _ = bench.press("x")
  withdrawn = storage.load("club.json")
  expect bench.press("h").contains("Cy is withdrawn, and so can't be away.")
  expect storage.load("club.json") == withdrawn
  expect not bench.press("xp").contains("(away)")
  expect boards(edit bench) == ["1 Ann 0 v 0 Bo", "Cy bye"]
}

test "those who are away come after the bye, with a reason, and take no swap and no result" {
  var bench = desk_with("Ann Bo Cy Dee Ed")
  _ = bench.press("h" + up.repeat(4) + "hp")
  expect boards(edit bench) == ["1 Bo 0 v 0 Cy", "Dee bye", "Ann away", "Ed away"]
  expect bench.press("1" + down.repeat(3) + each("1", "2"))
    .contains("Ed is away, and can't be swapped.")
  reasons = why(edit bench)
  expect reasons.starts_with("Ed asked to be away for this round.")

  _ = bench.press("c\r" + down.repeat(3))
  expect boards(edit bench) == ["1 Bo · Cy", "Dee bye", "Ann away", "Ed away"]
  expect why(edit bench) == reasons
  expect bench.press(each("1", "f")).contains("A round away is worth ½, and needs no result.")
  expect bench.desk.dialog is none and storage.load("club.json").rounds[0].outcomes == [none]
}

test "withdrawing someone who's away takes them off the waiting round" {
  var bench = desk_with("Ann Bo Cy")
  expect bench.press("hp\tx").contains("Cy is withdrawn from round 1. Round 1 is paired afresh.")
  expect boards(edit bench) == ["1 Ann 0 v 0 Bo"]
}

test "taking back a round undoes its points and meetings, and each mark stays with its round" {
  var bench = desk_with("Ann Bo Cy Dee Ed Flo")
  choose(edit bench, "Bo")
  _ = bench.press("hpc\r")
  expect boards(edit bench) == ["1 Ann · Cy", "2 Dee · Ed", "Flo bye", "Bo away"]
  choose(edit bench, "Cy")
  _ = bench.press("haGus\r" + escape)

  expect bench.press("\t").contains("u take back")
  expect bench.press("u").contains("Take back round 1?")
  screen = bench.press("\r")
  expect screen.contains("Saved: round 1 is taken back.") and screen.contains("No round has been")
  names: List<Text> = ["Ann", "(away) Bo", "Cy", "Dee", "Ed", "Flo", "Gus"]
  expected = names.map(name => "1 {name} 0 0 0 0")
  expect standings(edit bench) == expected and standings_on_reopening() == expected

  expect not bench.press("p").lower_ascii().contains("rematch")
  _ = bench.press("c\r")
  expect boards(edit bench) == ["1 Ann · Cy", "2 Dee · Ed", "3 Flo · Gus", "Bo away"]
  expect standings(edit bench)[0] == "1 Bo ½ 0 0 0"
  expect marked(standings(edit bench)) == ["2 (away) Cy 0 0 0 0"]
}

test "only the last round is taken back, with no result in it and no round waiting" {
  var bench = desk_with("Ann Bo Cy Dee")
  _ = bench.press("pc\r" + down + "fb")
  saved = Fs.files["club.json"]
  screen = bench.press("u")
  expect screen.contains("Can't take back round 1: it has a result.")
    and screen.contains("0 no result")
  _ = bench.press("\r")
  expect Fs.files["club.json"] == saved

  expect bench.press("0u" + escape).contains("Round 1 of 1")
  expect bench.press("u\r").contains("No round has been paired")
  expect storage.load("club.json").rounds.is_empty()

  expect bench.press("pc\rp" + left + "u").contains("Can't take back round 1: round 2 is waiting.")
  expect bench.press("pc\r" + left + "u").contains("Can't take back round 1: it isn't the last")
  _ = bench.press("\r")
  expect storage.load("club.json").rounds.size == 2
  expect bench.press("\t1").contains("Press Tab to get back")
  expect storage.load("club.json").rounds.map(round => round.missing_results()) == [2, 2]
}

test "h does nothing on the boards, and u does nothing in the standings" {
  var bench = desk_with("Ann Bo Cy Dee")
  _ = bench.press("pc\r")
  saved = Fs.files["club.json"]
  for key in ["h", "\t", "u", "\r"] {
    _ = bench.press(key)
    expect bench.desk.dialog is none and Fs.files["club.json"] == saved
  }
}

test "a round isn't taken back from under a result that another desk has entered" {
  var bench = desk_with("Ann Bo")
  _ = bench.press("pc\ru")
  var other = Bench.reopened()
  _ = other.press("1")
  expect bench.press("\r").contains("The file had changed")
  expect bench.press(escape + "u").contains("it has a result")
  expect storage.load("club.json").rounds[0].outcomes == [:first_won]
}

test "a long list of absent players doesn't crowd the missing results out of the question" {
  var club = club_of(200)
  club.add_round(Draft.new(club).lineup)
  for board in 1..100 { club.record(0, board, :both_absent) }
  var bench = Bench.new(club)
  _ = bench.press("pc")
  question = bench.words_in("Confirm round 2?")
  expect question.contains("Results are missing (1 in round 1).")
  expect question.contains("Absent in round 1: Cy, Dee, Ed,")
}
