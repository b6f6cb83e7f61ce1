// These tests take back a round that was confirmed.
import system { FakeDisk, FakeLog }
import /src/bench {
  Bench, boards, choose, desk_with, down, escape, left, marked, standings, standings_on_reopening,
}
import /src/storage

with Fs, Disk, FileInfo, FileControl = FakeDisk.new(), Log = FakeLog.new()

test "taking back a round undoes its points and meetings, and each mark stays with its round" {
  var bench = desk_with("Ann Bo Cy Dee Ed Flo")
  choose(edit bench, "Bo")
  _ = bench.press("hpc\r")
  expect boards(edit bench) == ["1 Ann · Cy", "2 Dee · Ed", "Flo bye", "Bo away"]
  choose(edit bench, "Cy")
  _ = bench.press("haGus\r" + escape)

  expect bench.press("\t").contains("u take back")
  expect bench.press("u").contains("Take back round 1?")
  screen = bench.press("\r")
  expect screen.contains("Saved: round 1 is taken back.") and screen.contains("No round has been")
  names: List<Text> = ["Ann", "(away) Bo", "Cy", "Dee", "Ed", "Flo", "Gus"]
  expected = names.map(name => "1 {name} 0 0 0 0")
  expect standings(edit bench) == expected and standings_on_reopening() == expected

  expect not bench.press("p").lower_ascii().contains("rematch")
  _ = bench.press("c\r")
  expect boards(edit bench) == ["1 Ann · Cy", "2 Dee · Ed", "3 Flo · Gus", "Bo away"]
  expect standings(edit bench)[0] == "1 Bo ½ 0 0 0"
  expect marked(standings(edit bench)) == ["2 (away) Cy 0 0 0 0"]
}

test "only the last round is taken back, with no result in it and no round waiting" {
  var bench = desk_with("Ann Bo Cy Dee")
  _ = bench.press("pc\r" + down + "fb")
  saved = Fs.files["club.json"]
  screen = bench.press("u")
  expect screen.contains("Can't take back round 1: it has a result.")
    and screen.contains("0 no result")
  _ = bench.press("\r")
  expect Fs.files["club.json"] == saved

  expect bench.press("0u" + escape).contains("Round 1 of 1")
  expect bench.press("u\r").contains("No round has been paired")
  expect storage.load("club.json").rounds.is_empty()

  expect bench.press("pc\rp" + left + "u").contains("Can't take back round 1: round 2 is waiting.")
  expect bench.press("pc\r" + left + "u").contains("Can't take back round 1: it isn't the last")
  _ = bench.press("\r")
  expect storage.load("club.json").rounds.size == 2
  expect bench.press("\t1").contains("Press Tab to get back")
  expect storage.load("club.json").rounds.map(round => round.missing_results()) == [2, 2]
}

test "h does nothing on the boards, and u does nothing in the standings" {
  var bench = desk_with("Ann Bo Cy Dee")
  _ = bench.press("pc\r")
  saved = Fs.files["club.json"]
  for key in ["h", "\t", "u", "\r"] {
    _ = bench.press(key)
    expect bench.desk.dialog is none and Fs.files["club.json"] == saved
  }
}

test "a round isn't taken back from under a result that another desk has entered" {
  var bench = desk_with("Ann Bo")
  _ = bench.press("pc\ru")
  var other = Bench.reopened()
  _ = other.press("1")
  expect bench.press("\r").contains("The file had changed")
  expect bench.press(escape + "u").contains("it has a result")
  expect storage.load("club.json").rounds[0].outcomes == [:first_won]
}
