// These tests change the file under an open desk, and read what it says was lost, at 80 by 24.
import system { FakeDisk, FakeLog }
import ./bench { Bench, boards, down, escape }
import ./helpers { club_named }
import ./storage

with Fs, Disk, FileInfo, FileControl = FakeDisk.new(), Log = FakeLog.new()

// Ann–Bo, Cy–Dee and Ed–Flo are confirmed.
fn three_boards() -> Bench {
  var bench = Bench.new(club_named(["Ann", "Bo", "Cy", "Dee", "Ed", "Flo"]))
  _ = bench.press("pc\r")
  bench
}

fn expect_lost(edit bench: Bench, lost: [Text]) {
  lines = bench.inside("Not saved") else []
  words = lines.join(" ")
  expect words.starts_with("That change wasn't saved.")
  expect lines.filter(line => line.starts_with("Round ")) == lost
  if lost.is_empty() {
    expect not words.contains("result")
  } else {
    expect words.contains("The desk had {lost.size.with_noun("result", "results")} that")
  }
}

test "the results that an older copy of the file takes away are listed" {
  var bench = three_boards()
  older = Fs.files["club.json"]
  _ = bench.press("1{down}d")
  Fs.files["club.json"] = older
  _ = bench.press("{down}2")
  expect_lost(edit bench, ["Round 1: Ann beat Bo.", "Round 1: Cy drew with Dee."])
  _ = bench.press(escape)
  expect boards(edit bench) == ["1 Ann · Bo", "2 Cy · Dee", "3 Ed · Flo"]
}

test "a result that another desk has corrected is listed, and one that it added isn't" {
  var bench = three_boards()
  _ = bench.press("1{down}d")
  var other = Bench.reopened()
  _ = other.press("2{down}{down}1")
  _ = bench.press("aGus\r")
  expect_lost(edit bench, ["Round 1: Ann beat Bo."])
  expect storage.load("club.json") == other.desk.tournament
}
