import random
import ./helpers { club_of, lineup_of, play, random_club }
import ./model

fn after_one_round() -> Tournament {
  var club = club_of(5)
  play(edit club, [(0, 1, :first_won), (2, 3, :first_won)], bye: 4)
  club
}

test "a swap can change boards, sides or the bye" {
  var club = club_of(5), draft = Draft.new(club)
  draft.swap(1, 2)
  expect draft.lineup == lineup_of([(0, 2), (1, 3)], bye: 4)
  draft.swap(0, 2)
  draft.swap(4, 3)
  draft.confirm(edit club)
  expect club.rounds.map(round => round.lineup) == [lineup_of([(2, 0), (1, 4)], bye: 3)]
}

test "a swap into a rematch can't be confirmed, but can be swapped out again" {
  var club = club_of(4)
  play(edit club, [(0, 1, :first_won), (2, 3, :second_won)])
  var draft = Draft.new(club)
  draft.swap(3, 1)
  expect draft.confirm(edit club) fails Objection.avoidable_rematch
  expect club.rounds.size == 1

  draft.swap(1, 2)
  draft.confirm(edit club)
  expect club.rounds[1].lineup == lineup_of([(2, 0), (3, 1)])
}

test "a swap can't give a second bye" {
  var club = after_one_round(), draft = Draft.new(club)
  draft.swap(4, draft.lineup.player_at(:bye))
  expect draft.confirm(edit club) fails Objection.avoidable_bye
}

test "a draft goes out of date with a result or a withdrawal, but not with a new spelling" {
  var club = after_one_round()
  draft = Draft.new(club)
  club.rename(0, "Anne")
  expect draft.is_current(club)
  club.record(0, 0, :draw)
  expect not draft.is_current(club)
  club.record(0, 0, :first_won)
  club.set_active(3, false)
  expect not draft.is_current(club)
}

test "after any swaps, a round is confirmed exactly when it keeps the spec's rules" {
  var rng = random.new(5)
  for _ in 0..600 {
    var club = random_club(edit rng), draft = Draft.new(club)
    active = model.to_pair(club)
    for _ in 0..rng.below(4) {
      draft.swap(rng.choice(active) else break, rng.choice(active) else break)
    }

    is_fair = model.is_fair(club, draft.lineup)
    expect draft.needs_rematch() == model.is_rematch_forced(club)
    expect draft.lineup.is_complete(active)

    played = club.rounds.size
    draft.confirm(edit club) catch _ {}
    expect club.rounds.size == played + Int(is_fair)
  }
}

test "a confirmed round remembers the scores and the proposal behind it" {
  var club = after_one_round(), draft = Draft.new(club)
  board = draft.lineup.boards[0]
  draft.swap(board.first, board.second)
  draft.confirm(edit club)
  club.record(0, 0, :second_won)
  _ = club.add_player("Flo")

  field = Field.for_past_round(club, 1)
  expect field.entrants.map(entrant => entrant.score) == [2, 0, 2, 0, 2]
  expect field.players == [0, 2, 4, 1, 3] and club.rounds[1].proposal == draft.proposal
}
