// Types random keys, and compares the screen and the saved file with the model after each one.
import random
import system { FakeDisk, FakeLog }
import /src/bench { Bench, escape, outcome_for }
import /src/explain { Explanation }
import /src/helpers { club_of }
import /src/lineup { Lineup, PlayerId }
import /src/model { is_rematch_forced, points, repeated_games }
import /src/standings
import /src/storage
import /src/tournament { Mark, Outcome, Round, Tournament }

with Fs, Disk, FileInfo, FileControl = FakeDisk.new(), Log = FakeLog.new()

const key_groups =
  "1 2 d 0 p p c c\r c\r \r u w ? x \t n aZed\r\x1b \x1b \x1b \x1b[A \x1b[B \x1b[C \x1b[D \x1b[F"

const absence_groups = "f1 f2 fb f h \th \thpc\r u\r u\r pc\r pc\ru\r \t"

const swap_groups = "p12 p12c\r p12c\r"

// The model tries every lineup, so latecomers stop at this many players.
const most_players = 7

const announcement = "No complete pairing without a rematch exists."

// What came up in the course of an evening.
type Event =
  | announced_round
  | quiet_round
  | round_after_forfeit
  | round_away
  | take_back
  | over_limit

test "the rules hold through a long evening of random keys" {
  events = evening(key_groups, seed: each(0..12))

  // Rounds have to have been confirmed both with and without the announcement.
  expect events.has(:announced_round) and events.has(:quiet_round)
}

test "they hold with forfeits, rounds away and rounds that are taken back, too" {
  events = evening("{key_groups} {absence_groups}", seed: each(0..12))
  expect events.has(:round_after_forfeit) and events.has(:round_away) and events.has(:take_back)
}

test "everyone over the side limit is named before the round is confirmed" {
  expect evening("{key_groups} {absence_groups} {swap_groups}", seed: each(0..4)).has(:over_limit)
}

fn evening(choices: Str, seed: Int) -> Set<Event> {
  groups = choices.split(' ').list()
  var rng = random.new(u64(seed)), bench = Bench.new(club_of(5)), screen = bench.press("")
  var events = Set<Event>(), reasons = List<List<Explanation>>()
  for _ in 0..400 {
    group = rng.choice(groups) else panic("there are keys")
    if group.starts_with("a") and bench.desk.tournament.players.size == most_players { continue }

    // An answer is typed by itself, to see what the organizer was looking at.
    presses: List<Text> = if group.contains(escape) {
      [group]
    } else {
      group.char_list().map(key => "{key}")
    }

    for keys in presses {
      before = bench.desk.tournament
      question = bench.inside("Confirm round")?.join(" ")
      expected = outcomes_after(keys, bench, screen)
      is_taken_back = bench.inside("Take back round") is not none and keys.contains("\r")
      toggled = if keys == "h" { player_to_mark(screen, before) } else { none }
      waiting = copy bench.desk.draft
      screen = bench.press(keys)
      if bench.desk.tournament.players != before.players {
        screen = with_room_for_names(edit bench)
      }

      after = storage.load("club.json")
      expect bench.desk.tournament == after and bench.desk.standings == standings.rank(after)
      expect after.marks == marks_after(before, after, toggled)
      if is_taken_back {
        expect waiting is none
        expect_taken_back(before, after)
        _ = reasons.pop()
        events.add(:take_back)
      }

      kept = before.rounds.size - Int(is_taken_back)
      for at, round in before.rounds[..kept] {
        expect after.rounds[at].lineup == round.lineup and after.rounds[at].outcomes == expected[at]
        expect after.rounds[at].away == round.away
      }

      for round in after.rounds[kept..] {
        expect model.is_fair(before, round.lineup)
        expect round.away == model.away(before)
        words = question else panic("a round is only confirmed after the question")
        expect words.contains(announcement) == is_rematch_forced(before)
        expect_absent_named(words, before)
        expect_over_limit_named(words, before, round.lineup)
        if words.contains("side limit") { events.add(:over_limit) }
        events.add(if is_rematch_forced(before) { :announced_round } else { :quiet_round })

        draft = waiting else panic("only a draft is confirmed")
        club = numbered(before)
        reasons.push(List.filled_by(row_count(round), row => explain.in_draft(club, draft, row)))
        if not round.away.is_empty() { events.add(:round_away) }
        if not model.absent(before).is_empty() { events.add(:round_after_forfeit) }
      }

      if after != before { expect_same_reasons(numbered(after), reasons) }
      if bench.desk.dialog is none { expect_true_screen(bench, screen, after) }
    }
  }

  events
}

// Each row is read as one line here, so the screen is widened if stray keys have made a name long.
// long_names.tests reads those that go on to further lines.
fn with_room_for_names(edit bench: Bench) -> Text {
  longest = bench.desk.tournament.players.map(player => player.name.size).max() else 0
  bench.session.resize((80 + 4 * max(longest - 8, 0), 24))
  bench.press("")
}

fn row_count(round: Round) -> Size { model.row_count(round.lineup, round.away) }

// The reasons use the names as they are now, so they're compared with numbers in their place.
fn numbered(take club: Tournament) -> Tournament {
  for id in 0..club.players.size { club.rename(id, "#{id}") }
  club
}

fn expect_same_reasons(club: Tournament, reasons: [List<Explanation>]) {
  for at, round in club.rounds {
    expect List.filled_by(row_count(round), row => explain.in_round(club, at, row)) == reasons[at]
  }
}

fn expect_absent_named(words: Str, club: Tournament) {
  names = model.absent(club).map(id => club.players[id].name)
  if names.is_empty() {
    expect not words.contains("Absent in")
  } else {
    expect words.contains("Absent in round {club.rounds.size}: {names.join(", ")}.")
  }
}

// Everyone over the side limit is named. Swaps are blamed just when a fair lineup has fewer over
// it.
fn expect_over_limit_named(words: Str, club: Tournament, lineup: Lineup) {
  forms = model.forms(club)
  names = model.over_limit(forms, lineup).map(id => club.players[id].name)
  if names.is_empty() {
    expect not words.contains("side limit")
    return
  }

  counts = model.fair_lineups(club).map(other => model.over_limit(forms, other).size)
  fewest = counts.min() else panic("there's a lineup")
  cause = if names.size > fewest {
    "Your swaps put {names.size} over the side limit, {names.size - fewest} more than the desk did"
  } else {
    "The desk couldn't avoid putting {fewest} over the side limit"
  }

  expect words.replace(". After your swaps:", ":").contains("{cause}: {names.join(", ")}.")
}

// The active player whom the keys in the standings name.
fn player_to_mark(screen: Str, club: Tournament) -> PlayerId? {
  club.players.find_where(player => screen.contains("\nx withdraw {player.name} n "))
}

// Only h, a withdrawal, and a round that comes or goes can change the marks.
fn marks_after(before: Tournament, after: Tournament, toggled: PlayerId?) -> Set<Mark> {
  var marks = before.marks
  if toggled is some(player) {
    mark = Mark { player, round: before.rounds.size }
    if not marks.add(mark) { marks.swap_remove(mark) }
  }

  for round in after.rounds.size..before.rounds.size {
    for player in before.rounds[round].away { marks.add(Mark { player, round }) }
  }

  marks.filter(mark => mark.round >= after.rounds.size and after.players[mark.player].is_active)
}

fn expect_taken_back(before: Tournament, after: Tournament) {
  last = before.rounds.size - 1
  expect before.rounds[last].outcomes.all(outcome => outcome is none)
  expect after.rounds == before.rounds[..last] and after.players == before.players
}

table forfeit_for(key: Str) -> Outcome? {
  "1"  => :first_by_forfeit
  "2"  => :second_by_forfeit
  "b"  => :both_absent
  else => none
}

// A result key changes the game that the screen names beside it. No other key changes a result.
fn outcomes_after(keys: Str, bench: Bench, screen: Str) -> List<List<Outcome?>> {
  club = bench.desk.tournament
  var outcomes = club.rounds.map(round => round.outcomes)
  if not (keys is "1" | "2" | "d" | "0" | "b") { return outcomes }
  for number, round in club.rounds {
    for at, board in round.lineup.boards {
      (first, second) = (club.players[board.first].name, club.players[board.second].name)
      if not screen.contains("Round {number + 1} of") { continue }
      if keys != "b" and screen.contains("\n1 {first} won 2 {second} won") {
        outcomes[number][at] = outcome_for(keys)
      }

      choices = bench.inside("Forfeit on board {at + 1} ")?.join(" ") else ""
      if choices.starts_with("1 {first} wins by forfeit 2 {second} wins")
          and forfeit_for(keys) is some(forfeit) {
        outcomes[number][at] = forfeit
      }
    }
  }

  outcomes
}

fn expect_true_screen(bench: Bench, screen: Str, club: Tournament) {
  expect_rows(bench.inside("Standings"), standings_rows(club))
  if bench.desk.shown_draft() is some(draft) {
    expect screen.contains(announcement) == is_rematch_forced(club)
    expect draft.lineup.players().sorted() == model.to_pair(club)
    expect_absent_named(screen.replace("\n", " "), club)
    expect_over_limit_named(screen.replace("\n", " "), club, draft.lineup)
    scores = model.scores(club)
    middles = draft.lineup.boards.map(board => {
      is_rematch = repeated_games(club, Lineup { boards: [board] }) > 0
      if is_rematch {
        "rematch"
      } else {
        "{points(scores[board.first])} v {points(scores[board.second])}"
      }
    })

    expect_rows(
      bench.inside("Round {club.rounds.size + 1}, proposed"),
      board_rows(club, draft.lineup, model.away(club), middles, bench.desk.picked),
    )
  } else if club.rounds.get(bench.desk.round) is some(round) {
    middles = round.outcomes.map(outcome => "{result_text(outcome)}")
    expect_rows(
      bench.inside("Round {bench.desk.round + 1} "),
      board_rows(club, round.lineup, round.away, middles),
    )
  }
}

table result_text(outcome: Outcome?) -> Str {
  :first_won         => "1–0"
  :draw              => "½–½"
  :second_won        => "0–1"
  :first_by_forfeit  => "1F–0F"
  :second_by_forfeit => "0F–1F"
  :both_absent       => "0F–0F"
  none               => "·"
}

fn standings_rows(club: Tournament) -> List<Text> {
  model.standings_table(club).map(row => {
    player = club.players[row.player]
    away = if model.away(club).has(row.player) { "(away) " } else { "" }
    name = if player.is_active { "{away}{player.name}" } else { "(out) {player.name}" }
    [score, buchholz, quarters, wins] = row.figures else panic("there are four figures")
    "{row.place} {name} {points(score)} {points(buchholz)} {model.quarter_points(quarters)} {wins}"
  })
}

fn board_rows(
  club: Tournament,
  lineup: Lineup,
  away: [PlayerId],
  middles: [Text],
  picked: PlayerId? = none,
) -> List<Text> {
  var names = club.players.map(player => player.name)
  if picked is some(player) { names[player] = "▸{names[player]}" }

  var rows = List<Text>()
  for at, board in lineup.boards {
    rows.push("{at + 1} {names[board.first]} {middles[at]} {names[board.second]}")
  }

  if lineup.bye is some(player) { rows.push("{names[player]} bye") }
  rows + away.map(player => "{names[player]} away")
}

// A panel's first line is its headings.
fn expect_rows(panel: List<Text>?, expected: [Text]) {
  expect (panel else panic("the panel isn't on the screen"))[1..] == expected
}
