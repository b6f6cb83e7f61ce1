// These tests change the file under an open desk, and read how it catches up, at 80 by 24.
import random
import system { FakeDisk, FakeLog }
import /src/bench { Bench, after_a_win, boards, choose, down, escape, left }
import /src/helpers {
  club_named, club_of, drop_last_round, play, play_at_random, random_club, random_outcome,
  two_rounds_in,
}
import /src/lineup { PlayerId }
import /src/storage
import /src/tournament { Outcome, Tournament }

with Fs, Disk, FileInfo, FileControl = FakeDisk.new(), Log = FakeLog.new()

// Ann–Bo, Cy–Dee and Ed–Flo are confirmed.
fn three_boards() -> Bench {
  var bench = Bench.new(club_of(6))
  _ = bench.press("pc\r")
  bench
}

fn expect_lost(edit bench: Bench, lost: [Text]) {
  lines = bench.read_through("Not saved")
  words = lines.join(" ")
  expect words.starts_with("That change wasn't saved.")
  expect lines.filter(line => line.starts_with("Round ")) == lost
  if lost.is_empty() {
    expect not words.contains("result")
  } else {
    expect words.contains("The desk had {lost.size.with_noun("result", "results")} that")
  }
}

test "a desk that's behind its file catches up, and overwrites nothing" {
  var bench = Bench.new(two_rounds_in()), elsewhere = two_rounds_in()
  elsewhere.record(1, 1, :draw)
  storage.save("club.json", two_rounds_in(), elsewhere)
  expect bench.press("1").contains("The file had changed")
  expect bench.press(escape).contains("2 Bo ½–½ Cy") and storage.load("club.json") == elsewhere
}

test "a result that's entered again after catching up goes to the same game" {
  var bench = Bench.new(two_rounds_in()), elsewhere = two_rounds_in()
  elsewhere.record(1, 0, :first_won)
  storage.save("club.json", two_rounds_in(), elsewhere)
  expect bench.press(down + "d").contains("The file had changed")
  _ = bench.press(escape + "d")
  expect storage.load("club.json").rounds[1].outcomes == [:first_won, :draw]
}

test "a withdrawal that's made again after catching up is of the same player" {
  var bench = Bench.new(two_rounds_in()), elsewhere = two_rounds_in()
  elsewhere.record(1, 1, :draw)
  storage.save("club.json", two_rounds_in(), elsewhere)
  expect not bench.press("\t" + down + "x").contains("gone")
  expect bench.press(escape + "x").contains("Saved: Dee is withdrawn")
}

test "a withdrawal that the file holds already isn't called unsaved" {
  var bench = Bench.new(two_rounds_in())
  _ = bench.press("\t")

  // The disk fails at the last step of the save, and is then put right.
  Fs.syncs_before_failure = 1
  expect bench.press("x").contains("the system reported an error")
  Fs.syncs_before_failure = none
  expect bench.press(escape + "x").contains("Saved: Ann is withdrawn")
  expect storage.load("club.json").active_players() == [1, 2, 3, 4]
}

test "catching up keeps the swaps if it can, and says so if it can't" {
  var bench = Bench.new(two_rounds_in()), elsewhere = two_rounds_in()
  _ = bench.press("p12")
  swapped = bench.lineup()
  (change, sequel) = each(
    ("name", "what's in it."),
    ("result", "Round 3 is paired afresh, without your swaps."),
    ("round", "Your pairing of round 3 is dropped."),
  )
  match change {
    "name" => elsewhere.rename(0, "Annabel")
    "result" => elsewhere.record(1, 1, :draw)
    else => play(edit elsewhere, [(0, 2, none), (3, 4, none)], bye: 1)
  }

  storage.save("club.json", two_rounds_in(), elsewhere)
  _ = bench.press("c\r")
  expect bench.words_in("Not saved").ends_with("{sequel} Esc close")
  expect (bench.lineup() == swapped) == (change == "name")
  expect (bench.desk.shown_draft() is none) == (change == "round")
}

test "the desk says so if its file has lost a round or a player" {
  var bench = Bench.new(two_rounds_in()), other_pairings = club_of(5)
  for _ in 0..2 {
    play(edit other_pairings, [(0, 2, none), (1, 3, none)], bye: 4)
  }

  _ = bench.press("aFlo\r" + escape + down + down)
  _ = other_pairings.add_player("Flo")
  storage.save(
    "club.json",
    bench.desk.tournament,
    each(club_of(0), club_of(6), other_pairings, two_rounds_in()),
  )
  _ = bench.press("xx")
  expect bench.words_in("Not saved").contains("are gone from it")
  expect bench.press(escape).contains("Standings") and bench.desk.dialog is none
}

test "the results that an older copy of the file takes away are listed" {
  var bench = three_boards()
  older = Fs.files["club.json"]
  _ = bench.press("1{down}d")
  Fs.files["club.json"] = older
  _ = bench.press("{down}2")
  expect_lost(edit bench, ["Round 1: Ann beat Bo.", "Round 1: Cy drew with Dee."])
  _ = bench.press(escape)
  expect boards(edit bench) == ["1 Ann · Bo", "2 Cy · Dee", "3 Ed · Flo"]
}

test "a result that another desk has corrected is listed, and one that it added isn't" {
  var bench = three_boards()
  _ = bench.press("1{down}d")
  var other = Bench.reopened()
  _ = other.press("2{down}{down}1")
  _ = bench.press("aGus\r")
  expect_lost(edit bench, ["Round 1: Ann beat Bo."])
  expect storage.load("club.json") == other.desk.tournament
}

test "a file that's no longer a tournament is left alone, until its contents are put back" {
  var bench = after_a_win()
  good = Fs.files["club.json"]
  Fs.files["club.json"] = copy "shopping list".bytes
  screen = bench.press("{down}d")
  expect screen.contains("That change wasn't saved.")
  expect screen.contains("The file no longer holds a tournament")
  expect Fs.files["club.json"] == "shopping list"

  _ = bench.press(escape)
  Fs.files["club.json"] = good
  expect bench.press("d").contains("Saved: Cy drew with Dee.")
  expect storage.load("club.json").rounds[0].outcomes == [:first_won, :draw]
}

test "a correction at another desk is listed, and the round that it spoils opens no box" {
  var bench = Bench.new(club_of(2))
  _ = bench.press("pc\rfbpc\r")
  var other = Bench.reopened()
  _ = other.press("{left}1")
  _ = bench.press("d")
  expect_lost(edit bench, ["Round 1: Ann and Bo were both absent."])
  expect bench.press(escape).contains("Round 2 of 2: 1 result to come")
    and bench.desk.dialog is none
  expect storage.load("club.json").rounds[1].outcomes == [none]
}

test "one new name on a board is a renaming, and two are other people" {
  var bench = after_a_win(), other = Bench.reopened()
  choose(edit other, "Ann")
  _ = other.press("na\r")
  is_bo_renamed = each(false, true)
  if is_bo_renamed {
    choose(edit other, "Bo")
    _ = other.press("nb\r")
  }

  _ = bench.press("{down}d")
  expect_lost(edit bench, if is_bo_renamed { ["Round 1: Ann beat Bo."] } else { [] })
  _ = bench.press(escape)
  loser = if is_bo_renamed { "Bob" } else { "Bo" }
  expect boards(edit bench) == ["1 Anna 1–0 {loser}", "2 Cy · Dee"]
}

// A desk that has `had` tries to add a player, when its file holds `found`.
fn overtaken(had: Tournament, found: Tournament, lead_up: Str = "") -> Bench {
  _ = Fs.files.swap_remove("club.json")
  var bench = Bench.new(had)
  storage.save("club.json", had, found)
  _ = bench.press("{lead_up}aZed\r")
  expect bench.desk.tournament == found
  bench
}

// Every result in words, with who went first in that game.
fn results_of(club: Tournament) -> List<(Text, Text)> {
  var results = List<(Text, Text)>()
  for number, round in club.rounds {
    for at, board in round.lineup.boards {
      (first, second) = (club.players[board.first].name, club.players[board.second].name)
      words = match round.outcomes[at] else continue {
        :first_won => "{first} beat {second}"
        :second_won => "{second} beat {first}"
        :draw => "{first} drew with {second}"
        :first_by_forfeit => "{first} beat {second} by forfeit"
        :second_by_forfeit => "{second} beat {first} by forfeit"
        :both_absent => "{first} and {second} were both absent"
      }

      results.push(("Round {number + 1}: {words}.", first))
    }
  }

  results
}

// Takes some rounds back, pairs some again in any order, and changes some results.
fn diverged(take club: Tournament, edit rng: random.Rng) -> Tournament {
  for _ in 0..min(rng.below(3), club.rounds.size) { drop_last_round(edit club) }
  for _ in 0..rng.below(3) { play_at_random(edit club, edit rng) }
  for round in 0..club.rounds.size {
    for board in 0..club.rounds[round].outcomes.size {
      if rng.below(4) == 0 { club.record(round, board, random_outcome(edit rng)) }
    }
  }

  club
}

test "whatever the file now holds, just the results that it lacks are listed, in order" {
  var rng = random.new(u64(each(0..3))), counts = Set<Size>()
  for _ in 0..100 {
    had = random_club(edit rng)
    var found = diverged(had, edit rng)
    kept = results_of(found)
    lost = results_of(had).filter(entered => not kept.has(entered)).map(((words, _)) => words)

    // Neither a latecomer nor a new name costs a result.
    _ = found.add_player("Latecomer")
    if rng.below(2) == 0 { found.rename(rng.below(found.players.size), "Renamed") }
    var bench = overtaken(had, found)
    expect_lost(edit bench, lost)
    counts.add(lost.size)
  }

  expect counts.has(0) and counts.any(count => count >= 5)
}

test "a result isn't kept by other players who have the same seats in the file" {
  var had = club_named(["Ann", "Bo", "Cy"])
  var found = club_named(each("Ann Cy Bo", "Bo Ann Cy", "Ed Flo Gus").words().map(name => "{name}"))
  play(edit had, [(0, 1, :first_won)], bye: 2)
  play(edit found, [(0, 1, :first_won)], bye: 2)
  var bench = overtaken(had, found)
  expect_lost(edit bench, ["Round 1: Ann beat Bo."])
}

test "a result isn't lost because its players were entered in another order" {
  var had = club_named(["Ann", "Bo"]), found = club_named(["Bo", "Ann"])
  play(edit had, [(0, 1, :first_won)])
  play(edit found, [(1, 0, :first_won)])
  var bench = overtaken(had, found)
  expect_lost(edit bench, [])
}

test "every lost result can be scrolled to, however many there are and however long the names" {
  (games, words) = each((Size(60), Size(1)), (20, 8), (1, 300))
  parts = List.filled_by(2 * games, id => List.filled_by(words, at => "<{id}-{at}>"))
  var had = club_named(parts.map(name => name.join(" ")))
  older = copy had
  play(edit had, List.filled_by(games, at => (PlayerId(2 * at), PlayerId(2 * at + 1), :draw)))

  var bench = overtaken(had, older, lead_up: "p")
  read = bench.read_through("Not saved").join(" ")
  expect read.contains("The desk had {games} result") and read.contains("round 2 is dropped.")
  expect parts.all(name => name.all(word => read.contains(word)))
}
