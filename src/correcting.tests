// These tests change an earlier round's result, and read what the desk says of the later rounds.
import system { FakeDisk, FakeLog }
import ./bench { Bench, boards, down, escape, left }
import ./helpers { club_named, play }
import ./storage

with Fs, Disk, FileInfo, FileControl = FakeDisk.new(), Log = FakeLog.new()

const title = "Check the later rounds"

test "the desk says so when a forfeit that's corrected makes a later board a rematch" {
  var bench = Bench.new(club_named(["Ann", "Bo", "Cy", "Dee"]))
  _ = bench.press("pc\rfb{down}fbpc\r")
  expect boards(edit bench) == ["1 Ann · Bo", "2 Cy · Dee"]
  expect bench.press("{left}1").contains("is now a rematch")
  expect bench.read_through(title) == [
    "Saved: Ann beat Bo. Before: Ann and Bo were both absent.",
    "Round 2: Ann–Bo is now a rematch.",
  ]

  expect bench.press("d\rq").contains(title) and not bench.session.has_quit()
  expect storage.load("club.json").rounds[0].outcomes == [:first_won, :both_absent]
  expect bench.press("{escape}d").contains("Saved: Ann drew with Bo.") and bench.desk.dialog is none
}

test "the desk says so when a late forfeit puts someone over the side limit in a game to come" {
  var club = club_named(["Ann", "Bo", "Cy", "Dee", "Ed", "Flo"])
  play(edit club, [(0, 1, :draw), (2, 3, :draw), (4, 5, :first_won)])
  play(edit club, [(5, 3, :first_won), (4, 1, :first_won), (2, 0, :first_won)])
  var bench = Bench.new(club)
  _ = bench.press("pc\rpc\r")
  expect boards(edit bench) == ["1 Ed · Cy", "2 Flo · Bo", "3 Dee · Ann"]

  is_played = each(false, true)
  if is_played { _ = bench.press("d") }
  last = copy bench.desk.tournament.rounds[3]
  screen = bench.press("{left}f2")
  expect screen.contains("Saved: Ed beat Dee by forfeit.") and screen.contains(title) != is_played
  expect storage.load("club.json").rounds[3] == last
  if not is_played {
    expect bench.read_through(title)[1..] == ["Round 4: Ed is now over the side limit."]
  }
}
