// These tests read names off the boards and the standings.
import system { FakeDisk, FakeLog }
import ./bench { Bench, down }
import ./helpers { club_named }
import ./reader
import ./storage

with Fs, Disk, FileInfo, FileControl = FakeDisk.new(), Log = FakeLog.new()

test "a board tells Alexander Petrov from Alexander Petrova, proposed, confirmed and played" {
  var bench = Bench.new(club_named([]))
  _ = bench.press("aAlexander Petrov\rAlexander Petrova\r\r")
  for (keys, middle) in [("p", "0 v 0"), ("c\r", "·"), ("1", "1–0")] {
    expect not bench.press(keys).contains("…")
    cells = reader.selected(reader.boards(bench.frame)).cells
    expect cells[1].shows("Alexander Petrov") and cells[3].shows("Alexander Petrova")
    expect cells[2].shows(middle)
  }
}

test "the standings tell two long names apart, and say which is out" {
  var bench = Bench.new(club_named(["Maria Fernandez-Castellanos", "Maria Fernandez-Castellano"]))
  _ = bench.press("x")
  rows = reader.standings(bench.frame)
  expect rows.size == 2
  expect rows[0].cells[1].shows("(out) Maria Fernandez-Castellanos")
  expect rows[1].cells[1].shows("Maria Fernandez-Castellano")
}

test "Down goes by boards of several lines, and a result goes to the selected one" {
  letters = "abcdefg".char_list()
  names = List.filled_by(41, id => "{"W".repeat(38)}{letters[id / 7]}{letters[id % 7]}")
  var bench = Bench.new(club_named(names))
  _ = bench.press("pc\r" + down.repeat(19))
  lineup = storage.load("club.json").rounds[0].lineup
  board = lineup.boards[19]
  cells = reader.selected(reader.boards(bench.frame)).cells
  expect cells[0].shows("20")
  expect cells[1].shows(names[board.first]) and cells[3].shows(names[board.second])

  _ = bench.press("1")
  round = storage.load("club.json").rounds[0]
  expect round.outcomes[19] == :first_won and round.missing_results() == 19

  _ = bench.press(down)
  bye = reader.selected(reader.boards(bench.frame)).cells
  expect bye[1].shows(names[lineup.player_at(:bye)]) and bye[2].shows("bye")
}

test "16 boards of short names are in view at once, one line each" {
  var bench = Bench.new(club_named(List.filled_by(32, id => "Playerno{id.zero_pad(2)}")))
  _ = bench.press("p")
  expect reader.boards(bench.frame).map(row => row.height()) == List.filled(16, Size(1))
}
