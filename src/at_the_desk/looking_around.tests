// These tests only look: at the rounds, the reasons and the guide.
import system { FakeDisk, FakeLog }
import /src/bench { Bench, down, escape, left, right }
import /src/helpers { club_of, two_rounds_in }

with Fs, Disk, FileInfo, FileControl = FakeDisk.new(), Log = FakeLog.new()

test "the desk opens on the latest round, beside the standings" {
  var bench = Bench.new(two_rounds_in())
  screen = bench.press("")
  expect screen.contains("Round 2 of 2: 1 result to come")
  expect screen.contains("1 Ed 0–1 Ann")
    and screen.contains("2 Bo · Cy")
    and screen.contains("Dee bye")
  expect screen.contains("1 Ann 2 1 1 2") and screen.contains("2 Dee 1½ ½ ¼ 0")
}

test "the arrows go through the rounds, and stop at each end" {
  var bench = Bench.new(two_rounds_in())
  expect bench.press(left + left).contains("Round 1 of 2: all results in")
  expect bench.press("").contains("2 Cy ½–½ Dee")
  expect bench.press(right + right).contains("Round 2 of 2")
}

test "a screen of any size can be drawn" (columns: u8, rows: u8) {
  var bench = Bench.new(two_rounds_in(), (Int(columns), Int(rows)))
  _ = bench.press(down)
}

test "w explains the selected board or bye, in a played round or a draft" {
  var bench = Bench.new(two_rounds_in())
  expect bench.press("w").contains("Why Ed and Ann?") and bench.press("").contains("Ann had 1.")
  expect bench.press(escape + down + down + "w").contains("Why does Dee have the bye?")
  expect bench.press(escape + "pw").contains("Ann had 2.")
  expect not bench.press("w").contains("Why")
}

test "? explains the weights, the tiebreaks and the keys, and each page fits 80 by 24" {
  var bench = Bench.new(club_of(0))
  pairing = bench.press("?")
  expect pairing.contains("Score gap 100 × (gap in half points)²") and pairing.contains("Esc close")
  expect pairing.contains("3. Nobody over the side limit")
  standings = bench.press(right)
  expect standings.contains("Buchholz: the sum") and standings.contains("Esc close")
  keys = bench.press(right)
  expect keys.contains("q Quit.") and keys.contains("Esc close")
  absences = bench.press(right)
  expect absences.contains("never played") and absences.contains("Esc close")
  limit = bench.press(right)
  expect limit.contains("A seat puts a player over the side limit") and limit.contains("Esc close")
  expect limit.contains("judged with the better sides") and limit.contains("press 1, then 2.")
  expect not bench.press(escape).contains("How the desk works")
}
