// This test follows the example in README.md, key for key.
import system { FakeDisk, FakeLog }
import /src/bench { Bench, boards, down, escape, standings }

with Fs, Disk, FileInfo, FileControl = FakeDisk.new(), Log = FakeLog.new()

test "the README's first tournament runs as shown" {
  var bench = Bench.reopened()
  _ = bench.press("aAnn\rBo\rCy\rDee\r{escape}p")
  expect boards(edit bench) == ["1 Ann 0 v 0 Bo", "2 Cy 0 v 0 Dee"]

  _ = bench.press("c\r1{down}d")
  expect boards(edit bench) == ["1 Ann 1–0 Bo", "2 Cy ½–½ Dee"]
  expect standings(edit bench) == ["1 Ann 1 0 0 1", "2 Cy ½ ½ ¼ 0", "2 Dee ½ ½ ¼ 0", "4 Bo 0 1 0 0"]

  _ = bench.press("p")
  expect boards(edit bench) == ["1 Dee ½ v 1 Ann", "2 Bo 0 v ½ Cy"]
  expect bench.press("w").contains("Why Dee and Ann?")
  expect bench.press("{escape}c\r").contains("Saved: round 2 is confirmed.")
  _ = bench.press("q")
  expect bench.session.has_quit()

  bench = Bench.reopened()
  expect bench.press("").contains("Round 2 of 2: 2 results to come")
}
