// Types random keys, and compares the screen and the saved file with the model after each one.
import random
import system { FakeDisk, FakeLog }
import ./bench { Bench }
import ./helpers { club_of }
import ./lineup { Lineup, PlayerId }
import ./model { byes_taken, every_lineup, points, repeated_games }
import ./standings
import ./storage
import ./tournament { Outcome, Tournament }

with Fs, Disk, FileInfo, FileControl = FakeDisk.new(), Log = FakeLog.new()

const key_groups =
  "1 2 d 0 p p c c\r c\r \r u w ? x \t n aZed\r\x1b \x1b \x1b \x1b[A \x1b[B \x1b[C \x1b[D \x1b[F"

// The model tries every lineup, so latecomers stop at this many players.
const most_players = 7

const announcement = "No complete pairing without a rematch exists."

test "the rules hold through a long evening of random keys" {
  groups = key_groups.split(' ').list()
  var rng = random.new(each(0..12)), bench = Bench.new(club_of(5)), screen = bench.press("")
  var announced = Set<Bool>()
  for _ in 0..400 {
    group = rng.choice(groups) else panic("there are keys")
    if group.starts_with("a") and bench.desk.tournament.players.size == most_players { continue }

    // Enter is typed by itself, to see what the organizer was looking at.
    presses: List<Text> = if group == "c\r" { ["c", "\r"] } else { [group] }
    for keys in presses {
      before = bench.desk.tournament
      question = bench.inside("Confirm round")
      expected = outcomes_after(keys, screen, before)
      is_taken_back = bench.inside("Take back round") is not none and keys.contains("\r")
      screen = bench.press(keys)

      after = storage.load("club.json")
      expect bench.desk.tournament == after and bench.desk.standings == standings.rank(after)
      if is_taken_back {
        expect_taken_back(before, after)
        continue
      }

      for at, round in before.rounds {
        expect after.rounds[at].lineup == round.lineup and after.rounds[at].outcomes == expected[at]
      }

      for round in after.rounds[before.rounds.size..] {
        expect_fair(before, round.lineup)
        expect question is not none
        expect (question else []).join(" ").contains(announcement) == is_rematch_forced(before)
        announced.add(is_rematch_forced(before))
      }

      if bench.desk.dialog is none { expect_true_screen(bench, screen, after) }
    }
  }

  // Rounds have to have been confirmed both with and without the announcement.
  expect announced.size == 2
}

fn expect_taken_back(before: Tournament, after: Tournament) {
  last = before.rounds.size - 1
  expect before.rounds[last].outcomes.all(outcome => outcome is none)
  expect after.rounds == before.rounds[..last] and after.players == before.players
}

fn expect_fair(club: Tournament, lineup: Lineup) {
  expect lineup.players().sorted() == club.active_players()
  all = every_lineup(club.active_players())
  fresh = all.filter(other => repeated_games(club, other) == 0)
  expect fresh.is_empty() or repeated_games(club, lineup) == 0
  for other in if fresh.is_empty() { all } else { fresh } {
    expect byes_taken(club, lineup) <= byes_taken(club, other)
  }
}

fn is_rematch_forced(club: Tournament) -> Bool {
  every_lineup(club.active_players()).all(lineup => repeated_games(club, lineup) > 0)
}

table outcome_for(key: Str) -> Outcome? {
  "1"  => :first_won
  "2"  => :second_won
  "d"  => :draw
  else => none
}

// A result key changes the game that the screen names beside it. No other key changes a result.
fn outcomes_after(keys: Str, screen: Str, club: Tournament) -> List<List<Outcome?>> {
  var outcomes = club.rounds.map(round => round.outcomes)
  if not (keys is "1" | "2" | "d" | "0") { return outcomes }
  for number, round in club.rounds {
    for at, board in round.lineup.boards {
      (first, second) = (club.players[board.first].name, club.players[board.second].name)
      if screen.contains("Round {number + 1} of")
          and screen.contains("\n1 {first} won 2 {second} won") {
        outcomes[number][at] = outcome_for(keys)
      }
    }
  }

  outcomes
}

fn expect_true_screen(bench: Bench, screen: Str, club: Tournament) {
  expect_rows(bench.inside("Standings"), standings_rows(club))
  if bench.desk.shown_draft() is some(draft) {
    expect screen.contains(announcement) == is_rematch_forced(club)
    expect draft.lineup.players().sorted() == club.active_players()
    scores = model.scores(club)
    middles = draft.lineup.boards.map(board => {
      is_rematch = repeated_games(club, Lineup { boards: [board] }) > 0
      if is_rematch {
        "rematch"
      } else {
        "{points(scores[board.first])} v {points(scores[board.second])}"
      }
    })

    expect_rows(
      bench.inside("Round {club.rounds.size + 1}, proposed"),
      board_rows(club, draft.lineup, middles, bench.desk.picked),
    )
  } else if club.rounds.get(bench.desk.round) is some(round) {
    middles = round.outcomes.map(outcome => "{result_text(outcome)}")
    expect_rows(
      bench.inside("Round {bench.desk.round + 1} "),
      board_rows(club, round.lineup, middles),
    )
  }
}

table result_text(outcome: Outcome?) -> Str {
  :first_won         => "1–0"
  :draw              => "½–½"
  :second_won        => "0–1"
  :first_by_forfeit  => "1F–0F"
  :second_by_forfeit => "0F–1F"
  :both_absent       => "0F–0F"
  none               => "·"
}

fn standings_rows(club: Tournament) -> List<Text> {
  model.standings_table(club).map(row => {
    player = club.players[row.player]
    name = if player.is_active { player.name } else { "(out) {player.name}" }
    [score, buchholz, quarters, wins] = row.figures else panic("there are four figures")
    "{row.place} {name} {points(score)} {points(buchholz)} {model.quarter_points(quarters)} {wins}"
  })
}

fn board_rows(
  club: Tournament,
  lineup: Lineup,
  middles: [Text],
  picked: PlayerId? = none,
) -> List<Text> {
  var names = club.players.map(player => player.name)
  if picked is some(player) { names[player] = "▸{names[player]}" }

  var rows = List<Text>()
  for at, board in lineup.boards {
    rows.push("{at + 1} {names[board.first]} {middles[at]} {names[board.second]}")
  }

  if lineup.bye is some(player) { rows.push("{names[player]} bye") }
  rows
}

// A panel's first line is its headings.
fn expect_rows(panel: List<Text>?, expected: [Text]) {
  expect (panel else panic("the panel isn't on the screen"))[1..] == expected
}
