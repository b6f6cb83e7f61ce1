// These tests change an earlier round's result, and read what the desk says of the later rounds.
import random
import system { FakeDisk, FakeLog }
import /src/bench { Bench, boards, down, escape, left }
import /src/helpers {
  before_side_limit, club_of, drop_last_round, play, random_club, six_at_the_side_limit,
}
import /src/lineup { Lineup }
import /src/model
import /src/storage
import /src/tournament { Tournament }

with Fs, Disk, FileInfo, FileControl = FakeDisk.new(), Log = FakeLog.new()

const title = "Check the later rounds"

test "the desk says so when a forfeit that's corrected makes a later board a rematch" {
  var bench = Bench.new(club_of(4))
  _ = bench.press("pc\rfb{down}fbpc\r")
  expect boards(edit bench) == ["1 Ann · Bo", "2 Cy · Dee"]
  expect bench.press("{left}1").contains("is now a rematch")
  expect bench.read_through(title) == [
    "Saved: Ann beat Bo. Before: Ann and Bo were both absent.",
    "Round 2: Ann–Bo is now a rematch.",
  ]

  expect bench.press("d\rq").contains(title) and not bench.session.has_quit()
  expect storage.load("club.json").rounds[0].outcomes == [:first_won, :both_absent]
  expect bench.press("{escape}d").contains("Saved: Ann drew with Bo.") and bench.desk.dialog is none
}

test "the desk says so when a late forfeit puts someone over the side limit in a game to come" {
  var bench = Bench.new(six_at_the_side_limit())
  _ = bench.press("pc\rpc\r")
  expect boards(edit bench) == ["1 Ed · Cy", "2 Flo · Bo", "3 Dee · Ann"]

  is_played = each(false, true)
  if is_played { _ = bench.press("d") }
  last = copy bench.desk.tournament.rounds[3]
  screen = bench.press("{left}f2")
  expect screen.contains("Saved: Ed beat Dee by forfeit.") and screen.contains(title) != is_played
  expect storage.load("club.json").rounds[3] == last
  if not is_played {
    expect bench.read_through(title)[1..] == ["Round 4: Ed is now over the side limit."]
  }
}

// All that's wrong with the boards that have no result, in the rounds after this one. Each is
// judged by the model, as if its round were still to be confirmed.
fn faults_after(changed: Size, take club: Tournament) -> List<Text> {
  names = club.players.map(player => player.name)
  var faults = List<Text>()
  while club.rounds.size > changed + 1 {
    number = club.rounds.size
    round = copy club.rounds[number - 1]
    drop_last_round(edit club)
    var found = List<Text>()
    for at, board in round.lineup.boards {
      if round.outcomes[at] is not none { continue }
      alone = Lineup { boards: [board] }
      if model.repeated_games(club, alone) > 0 {
        found.push("Round {number}: {names[board.first]}–{names[board.second]} is now a rematch.")
      }

      for player in model.over_limit(model.forms(club), alone) {
        found.push("Round {number}: {names[player]} is now over the side limit.")
      }
    }

    faults = found + faults
  }

  faults
}

const result_keys: List<Text> = ["1", "2", "d", "0", "f1", "f2", "fb"]

test "whatever is entered, corrected or cleared, the desk says just what has gone wrong by it" {
  var rng = random.new(u64(each(0..4))), said = ""
  for _ in 0..80 {
    _ = Fs.files.swap_remove("club.json")
    club = random_club(edit rng)
    var bench = Bench.new(if rng.below(4) == 0 { before_side_limit(club) } else { club })
    for number, round in reverse club.rounds {
      for _ in round.lineup.boards {
        before = faults_after(number, bench.desk.tournament)
        _ = bench.press(if rng.below(3) == 0 { "0" } else { result_keys[rng.below(7)] })
        new = faults_after(number, storage.load("club.json")).filter(fault => not before.has(fault))
        expect (bench.desk.dialog is none) == new.is_empty()
        if not new.is_empty() {
          lines = bench.read_through(title)
          expect lines[0].starts_with("Saved: ")
          expect lines.filter(line => line.starts_with("Round ")) == new
          said.add(new.join(" "))
        }

        _ = bench.press(escape + down)
      }

      _ = bench.press(left)
    }
  }

  expect said.contains("rematch") and said.contains("side limit")
}

test "every spoiled round can be scrolled to, and the box says what came of a waiting round" {
  var club = club_of(2)
  play(edit club, [(0, 1, :both_absent)])
  play(edit club, [(0, 1, :draw)])
  for _ in 0..30 {
    play(edit club, [(0, 1, none)])
    play(edit club, [(1, 0, none)])
  }

  var bench = Bench.new(club)
  _ = bench.press("p12{left.repeat(62)}d")
  lines = bench.read_through(title)
  expect lines.join(" ").contains("Round 63 is paired afresh, without your swaps.")
  for round in 3..62 by 2 {
    for name in ["Ann", "Bo"] {
      expect lines.has("Round {round}: {name} is now over the side limit.")
    }
  }

  // The next box starts from its top, even if the keys all come at once.
  expect bench.press("{escape}fb1").contains("Saved: Ann beat Bo.")
}

test "a change that isn't saved spoils nothing" {
  var club = club_of(2)
  play(edit club, [(0, 1, :both_absent)])
  play(edit club, [(0, 1, none)])
  var bench = Bench.new(club)
  Fs.free_bytes = 0
  expect bench.press("{left}1").contains("That change wasn't saved.")
  expect not bench.press(escape).contains("rematch")
}
