// These tests pair rounds under the side limit, and read the screen at 80 by 24.
import system { FakeDisk, FakeLog }
import /src/bench { Bench, boards, choose, down, left, page_down, up, why }
import /src/helpers { club_named, club_of, lineup_of, play, six_at_the_side_limit }
import /src/storage

with Fs, Disk, FileInfo, FileControl = FakeDisk.new(), Log = FakeLog.new()

// Ann and Ed have each been first, first, second and first.
fn eight_players() -> Bench {
  var club = club_of(8)
  play(edit club, [(0, 1, :draw), (2, 3, :draw), (4, 5, :second_won), (6, 7, :first_won)])
  play(edit club, [(4, 2, :draw), (3, 6, :first_won), (1, 7, :second_won), (0, 5, :first_won)])
  play(edit club, [(5, 2, :second_won), (7, 3, :first_won), (1, 4, :first_won), (6, 0, :first_won)])
  play(edit club, [(2, 1, :draw), (5, 6, :second_won), (4, 7, :first_won), (0, 3, :second_won)])
  Bench.new(club)
}

// Each board of the round on the screen, as in "Ann–Bo".
fn games(edit bench: Bench) -> List<Text> {
  boards(edit bench).filter(row => not row.ends_with("away")).map(row => {
    words = row.words().list()
    "{words[1]}–{words[words.size - 1]}"
  })
}

// Confirms the round, and returns the question that was asked.
fn confirm(edit bench: Bench) -> Text {
  _ = bench.press("c")
  question = bench.words_in("Confirm round")
  expect bench.press("\r").contains("is confirmed.")
  question
}

test "nobody is first three games running, even if that means wider score gaps" {
  var bench = Bench.new(six_at_the_side_limit())
  expect not bench.press("p").contains("side limit")
  expect games(edit bench) == ["Dee–Ed", "Bo–Cy", "Ann–Flo"]
  expect why(edit bench).contains("of the round's 1400")
  expect confirm(edit bench).starts_with("3 boards.")
}

test "the side limit is the reason against a swap, with no saving, and stays so once it's confirmed" {
  var bench = Bench.new(six_at_the_side_limit())
  _ = bench.press("p")
  reasons = why(edit bench)
  expect reasons.contains("Why didn't Ed get… Cy (1½): that swap puts 2 more over the side limit.")
  expect not reasons.contains("could save")

  _ = confirm(edit bench)
  _ = bench.press(left + "f1")
  bench = Bench.reopened()
  expect why(edit bench) == reasons
}

test "swaps can go over the side limit, and the desk says that they did" {
  var bench = Bench.new(six_at_the_side_limit())
  warning = "Your swaps put 2 over the side limit, 2 more than the desk did: Cy, Dee."
  expect bench.press("p1" + down + "2" + up).contains(warning)
  expect games(edit bench) == ["Cy–Ed", "Bo–Dee", "Ann–Flo"]
  expect why(edit bench).contains(
    "Bo (½): that swap puts 2 fewer over the side limit, if you change sides too. Why didn't Ed get…"
  )
  expect confirm(edit bench).starts_with(warning)
  expect storage.load("club.json").rounds[2].lineup == lineup_of([(2, 4), (1, 3), (0, 5)])
}

test "why says when its count takes a change of sides too, and following it gives that count" {
  var bench = Bench.new(six_at_the_side_limit())
  _ = bench.press("p1{down}2")
  expect why(edit bench).contains("Cy (1½): that swap puts 2 fewer over the side limit.")
  _ = bench.press(up)
  expect why(edit bench)
    .contains("Bo (½): that swap puts 2 fewer over the side limit, if you change sides too.")

  expect bench.press("2{down}1").contains("Your swaps put 4 over the side limit")
  expect not bench.press("12{up}12").contains("side limit")
}

test "a game that's changed to a forfeit no longer counts toward the side limit" {
  var bench = Bench.new(six_at_the_side_limit())
  expect not bench.press(down + down + "f1p").contains("side limit")
  expect games(edit bench) == ["Cy–Ed", "Bo–Flo", "Dee–Ann"]
  expect why(edit bench).contains("of the round's 280")
  expect not confirm(edit bench).contains("side limit")
}

test "a round is still paired when someone has to go over the side limit" {
  var bench = Bench.new(six_at_the_side_limit())
  for name in ["Ann", "Bo", "Dee", "Flo"] {
    choose(edit bench, name)
    _ = bench.press("x")
  }

  warning = "The desk couldn't avoid putting 1 over the side limit: Cy."
  expect bench.press("p").contains(warning) and games(edit bench) == ["Cy–Ed"]
  expect why(edit bench).contains("Penalty 360 of the round's 360")
  expect confirm(edit bench).starts_with(warning)
}

test "nobody goes three games out of balance" {
  var bench = eight_players()
  expect not bench.press("p").contains("side limit")

  // Hal is ahead of Bo on tiebreaks, and so has the higher board.
  expect games(edit bench) == ["Gus–Cy", "Dee–Ed", "Hal–Ann", "Bo–Flo"]
  expect why(edit bench).contains("of the round's 1000")
  expect confirm(edit bench).starts_with("4 boards.")
}

test "a round away doesn't break a run" {
  var bench = eight_players()
  for name in ["Bo", "Flo"] {
    choose(edit bench, name)
    _ = bench.press("h")
  }

  _ = bench.press("p")
  expect games(edit bench) == ["Gus–Cy", "Dee–Ed", "Hal–Ann"]
  _ = confirm(edit bench)
  expect not bench.press("d{down}d{down}dp").contains("side limit")
  board = games(edit bench).find("Dee–Flo") else panic("Dee and Flo aren't paired")
  expect why(edit bench).contains("of the round's 1560")
  expect bench.press(down.repeat(board) + "12")
    .contains("Your swaps put 1 over the side limit, 1 more than the desk did: Flo.")
}

test "everyone over the side limit can be read in the question, however many they are" {
  // The 80 who are left have all been first twice, and each name takes a line.
  var club = club_named(List.filled_by(160, id => "{id}".pad_start(40, 'x')))
  for shift in 0..2 {
    play(edit club, List.filled_by(80, at => (at, Size(80 + (at + shift) % 80), :draw)))
  }

  for id in 80..160 { club.set_active(id, false) }
  var bench = Bench.new(club), seen = ""
  _ = bench.press("pc")
  for _ in 0..3 {
    seen.add(bench.words_in("Confirm round 3?"))
    _ = bench.press(page_down)
  }

  expect seen.starts_with("The desk couldn't avoid putting 40 over the side limit:")
  lineup = bench.lineup()
  expect lineup.boards.all(board => seen.contains(club.players[board.first].name))
}
