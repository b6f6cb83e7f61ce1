// These tests type into "Add players", where nothing may act as a command.
import system { FakeDisk, FakeLog }
import ./bench { Bench, escape }
import ./helpers { club_named }
import ./storage

with Fs, Disk, FileInfo, FileControl = FakeDisk.new(), Log = FakeLog.new()

// Ann has beaten Bo, and their board is selected.
fn after_a_win() -> Bench {
  var bench = Bench.new(club_named(["Ann", "Bo", "Cy", "Dee"]))
  expect bench.press("pc\r1").contains("Saved: Ann beat Bo.")
  bench
}

test "Enter on an empty name asks for one, and the next name is still a name" {
  var bench = after_a_win()
  asked = bench.press("aEd\r\r")
  _ = bench.press("Fred\r")
  saved = storage.load("club.json")
  expect saved.rounds[0].outcomes == [:first_won, none]
  expect saved.players[4..].map(player => player.name) == ["Ed", "Fred"]
  expect asked.contains("Type a name first.") and bench.inside("Add players") is not none
  expect not bench.press(escape).contains("Add players")
}
