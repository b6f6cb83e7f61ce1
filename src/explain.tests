// Fixed examples of "why". explain_against_model.tests checks every line for random clubs.
import random
import ./helpers {
  before_side_limit, club_of, club_with_forced_bye, club_with_forced_rematch, play, random_club,
  random_outcome, six_at_the_side_limit,
}

fn lines_of(explanation: Explanation) -> List<Text> {
  [explanation.title] + explanation.sections.flat_map(section => [section.heading] + section.lines)
}

// The desk pairs Ed with Ann and Bo with Cy, and gives Dee the bye.
fn after_one_round() -> Tournament {
  var club = club_of(5)
  play(edit club, [(0, 1, :first_won), (2, 3, :draw)], bye: 4)
  club
}

test "a board's reasons cover scores, sides, the penalty and the nearest alternatives" {
  club = after_one_round()
  expect lines_of(in_draft(club, Draft.new(club), 1)) == [
    "Why Bo and Cy?",
    "This board is part of the best pairing of the whole field.",
    "Bo had 0. Sides: 0 first, 1 second, and second last time.",
    "Cy had ½. Sides: 1 first, 0 second, and first last time.",
    "They hadn't met.",
    "Penalty 100 of the round's 200: score gap 100.",
    "Why didn't Bo get…",
    "Dee (½): that swap adds at least 80 to the penalty.",
    "Ann (1): rematch from round 1.",
    "Ed (1): that swap adds at least 480 to the penalty.",
    "Why didn't Cy get…",
    "Dee (½): rematch from round 1.",
    "Ann (1): that swap adds at least 480 to the penalty.",
    "Ed (1): leaves Bo and Ann a rematch.",
  ]
}

test "a bye's reasons say why the others didn't take it" {
  club = club_with_forced_bye()
  expect lines_of(in_draft(club, Draft.new(club), 1)) == [
    "Why does Bo have the bye?",
    "This bye is part of the best pairing of the whole field.",
    "Bo had 2. Sides: 1 first, 1 second, and first last time.",
    "They'd had 1 bye.",
    "Penalty 100 of the round's 100: bye's score gap 100.",
    "Why not the lowest of the others?",
    "Ann (1½): leaves Cy and Bo a rematch.",
    "Cy (1½): leaves Bo and Ann a rematch.",
  ]
}

test "the desk doesn't take the credit for a swap" {
  var club = club_of(5), draft = Draft.new(club)
  draft.swap(0, 1)
  draft.swap(3, 4)
  draft.confirm(edit club)
  expect [0, 1, 2].map(row => in_round(club, 0, Size(row)).sections[0].heading) == [
    "The desk matched these two, and you swapped their sides.",
    "You made this board by swapping. The desk had Cy with Dee, and Ed on the bye.",
    "You gave this bye by swapping. The desk had Dee with Cy.",
  ]
}

test "a second bye that the organizer gave isn't called as good as a first" {
  var club = club_of(5)
  play(edit club, [(0, 1, :draw), (2, 3, :draw)], bye: 4)
  play(edit club, [(4, 0, :second_won), (1, 2, :draw)], bye: 3)
  var draft = Draft.new(club)
  draft.swap(4, draft.lineup.player_at(:bye))
  lines = lines_of(in_draft(club, draft, 2))
  expect lines.has("They'd had 1 bye.") and lines.has("No penalty.")
  expect lines.any(line => line.ends_with("that swap spares Ed another bye."))
  expect not lines.any(line => line.contains("just as good"))
}

test "a swap that would undo the organizer's rematch says so" {
  var club = club_of(4)
  play(edit club, [(0, 1, :first_won), (2, 3, :second_won)])
  var draft = Draft.new(club)
  draft.swap(3, 1)
  expect lines_of(in_draft(club, draft, 0)).has("Dee (1): that swap avoids a rematch.")
}

test "a swap that mends a rematch isn't put down for the second bye that it gives" {
  club = club_with_forced_bye()
  var draft = Draft.new(club)
  draft.swap(0, 1)
  expect lines_of(in_draft(club, draft, 1)).has("Bo (2): that swap avoids a rematch.")
}

test "a swap from two rematches down to one isn't put down as a rematch" {
  club = club_with_forced_rematch()
  var draft = Draft.new(club)
  draft.swap(3, 1)
  expect lines_of(in_draft(club, draft, 0)).has("Cy (1½): that swap avoids a rematch.")
}

test "a rematch isn't the reason when every choice has one" {
  var club = club_of(3)
  play(edit club, [(0, 1, :draw)], bye: 2)
  play(edit club, [(2, 0, :draw)], bye: 1)
  play(edit club, [(1, 2, :draw)], bye: 0)
  play(edit club, [(1, 0, :first_won)], bye: 2)
  expect in_draft(club, Draft.new(club), 1).sections[1].lines == [
    "Bo (3): that swap moves a rematch, and adds at least 820 to the penalty.",
    "Cy (3): gives Cy another bye.",
  ]
}

test "a forced rematch is explained as one" {
  var club = club_of(2)
  play(edit club, [(0, 1, :draw)])
  lines = lines_of(in_draft(club, Draft.new(club), 0))
  expect lines.has("They met in round 1, but no complete pairing was free of rematches.")
  expect lines.has("There was nobody else.")
}

test "the reasons stay as they were, whatever is corrected afterward" {
  var rng = random.new(6)
  for _ in 0..300 {
    var club = random_club(edit rng)
    var draft = Draft.new(club)
    rows = draft.field.players.size.ceil_div(2)
    var before = List.filled_by(rows, row => in_draft(club, draft, row))

    // The desk's own pairing can't be improved by a swap.
    expect not before.any(why => lines_of(why).any(line => line.contains("could save")))

    var swapped = draft
    if rng.choice(draft.field.players) is some(player) {
      swapped.swap(player, draft.field.players[0])
    }

    if swapped.objection() is none {
      draft = swapped
      before = List.filled_by(rows, row => in_draft(club, draft, row))
    }

    draft.confirm(edit club)
    for round in 0..club.rounds.size {
      for board in 0..club.rounds[round].outcomes.size {
        club.record(round, board, random_outcome(edit rng))
      }
    }

    club.set_active(0, false)
    _ = club.add_player("Latecomer")
    expect List.filled_by(rows, row => in_round(club, club.rounds.size - 1, row)) == before
  }
}

test "the side limit isn't a reason in a round that was paired before there was one" {
  var club = six_at_the_side_limit()
  play(edit club, [(2, 4, none), (1, 3, none), (0, 5, none)])
  expect lines_of(in_round(club, 2, 0))
    .has("Bo (½): that swap puts 2 fewer over the side limit, if you change sides too.")

  older = lines_of(in_round(before_side_limit(club), 2, 0))
  expect older.has("Bo (½): that swap adds at least 680 to the penalty.")
  expect not older.any(line => line.contains("side limit"))
}
