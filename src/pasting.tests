// These tests paste into the dialogs that ask for a name.
import system { FakeDisk, FakeLog }
import ./bench { Bench, escape, pasted }
import ./helpers { club_named, club_of }
import ./storage

with Fs, Disk, FileInfo, FileControl = FakeDisk.new(), Log = FakeLog.new()

fn saved_names() -> List<Text> { storage.load("club.json").players.map(player => player.name) }

test "a pasted list is shown, and Enter adds it or Esc doesn't, leaving what was typed" {
  var bench = Bench.new(club_of(0))
  _ = bench.press("aDee" + pasted("Ann Lee\r\n\r\n  Bo Chen  \r\nCy Diaz\r\n"))
  shown = (bench.inside("Add 3 players?") else []).join(" ")
  expect shown.contains("3 names") and shown.contains("1 Ann Lee 3 Bo Chen 4 Cy Diaz")
  expect saved_names().is_empty()

  key = each("\r", escape)
  _ = bench.press(key)
  expect saved_names() == if key == escape { [] } else { ["Ann Lee", "Bo Chen", "Cy Diaz"] }
  expect bench.inside("Add players")?.first() == "Dee"
}

test "a list that repeats a player or a line is refused, by that line's number" {
  var bench = Bench.new(club_named(["Ann Lee"]))
  list = each("Bo Chen\n\nann  lee", "Bo Chen\nCy Diaz\nBO CHEN")
  expect bench.press("aDee" + pasted(list)).contains("Line 3: Someone already has that name.")
  expect bench.press("\r").contains("Line 3: Someone already has that name.")
  expect saved_names() == ["Ann Lee"]
}

test "a list pairs a waiting round afresh" {
  var bench = Bench.new(club_of(4))
  _ = bench.press("p12a" + pasted("Ed\rFlo\rGus") + "\r")
  said = (bench.inside("Add players") else []).join(" ")
  expect said.contains("Round 1 is paired afresh, without your swaps.")
  lineup = bench.desk.lineup() else panic("the round is gone")
  expect lineup.boards.size == 3 and lineup.players().sorted() == [0, 1, 2, 3, 4, 5, 6]
}

test "a list can't be a player's new name" {
  var bench = Bench.new(club_named(["Ann Lee"]))
  file = Fs.files["club.json"]
  expect bench.press("n" + pasted("Bo Chen\nCy Diaz")).contains("That's a list of 2 names.")
  expect bench.inside("Change a name")?.first() == "Ann Lee" and Fs.files["club.json"] == file
}

test "a paste of one name goes into the field, at the cursor" {
  var bench = Bench.new(club_named(["Ann"]))
  (keys, title) = each(("aAnn", "Add players"), ("n", "Change a name"))
  _ = bench.press(keys + "\x01" + pasted("Jo-" + each("", "\n", "\r", "\r\n", "\n\n")))
  expect bench.inside(title)?.first() == "Jo-Ann"
}
