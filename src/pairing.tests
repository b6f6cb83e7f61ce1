import random
import ./helpers { club_of, lineup_of, play, random_club }
import ./model { Form, byes_taken, repeated_games }
import ./tournament { Tournament }

fn next_lineup(club: Tournament) -> Lineup { propose(Field.for_next_round(club)) }

test "the first round goes by the order of entry, and the last to arrive has the bye" {
  expect next_lineup(club_of(5)) == lineup_of([(0, 1), (2, 3)], bye: 4)
  expect next_lineup(club_of(1)) == lineup_of([], bye: 0)
  expect next_lineup(club_of(0)) == lineup_of([])
}

test "winners meet winners, and everyone changes sides" {
  var club = club_of(4)
  play(edit club, [(0, 1, :first_won), (2, 3, :second_won)])
  expect next_lineup(club) == lineup_of([(3, 0), (1, 2)])
}

test "the leaders are kept apart if their game would force a rematch further down" {
  var club = club_of(4)
  play(edit club, [(0, 2, :first_won), (3, 1, :second_won)])
  club.set_active(0, false)
  club.set_active(1, false)
  play(edit club, [(2, 3, :draw)])
  club.set_active(0, true)
  club.set_active(1, true)
  expect next_lineup(club) == lineup_of([(3, 0), (1, 2)])
}

test "two players haven't met by a forfeit, and neither had a side" {
  var club = club_of(2)
  play(edit club, [(0, 1, each(:first_by_forfeit, :second_by_forfeit, :both_absent))])
  field = Field.for_next_round(club)
  expect not field.is_rematch(Board { first: 0, second: 1 })
  expect field.entrants.all(entrant => entrant.history.last_side() is none)

  club.record(0, 0, none)
  expect Field.for_next_round(club).is_rematch(Board { first: 0, second: 1 })
}

test "a field that has all gone home has an empty lineup" {
  var club = club_of(1)
  club.set_active(0, false)
  expect next_lineup(club) == lineup_of([])
}

test "a latecomer plays, and a withdrawn player doesn't" {
  var club = club_of(5)
  play(edit club, [(0, 1, :first_won), (2, 3, :first_won)], bye: 4)
  club.set_active(0, false)
  _ = club.add_player("Flo")
  lineup = next_lineup(club)
  expect lineup.is_complete([1, 2, 3, 4, 5]) and lineup.seat_of(5) is some(:at(_, _))
}

test "a second bye is given when a first one would force a rematch" {
  expect next_lineup(helpers.club_with_forced_bye()) == lineup_of([(2, 0)], bye: 1)
}

test "once a rematch is certain, nobody gets a second bye to save another" {
  var club = club_of(5)
  play(edit club, [(0, 1, :draw), (2, 3, :draw)], bye: 4)
  play(edit club, [(0, 2, :draw), (1, 4, :draw)], bye: 3)
  play(edit club, [(0, 4, :draw), (1, 3, :draw)], bye: 2)
  play(edit club, [(0, 3, :draw), (2, 4, :draw)], bye: 1)
  play(edit club, [(1, 2, :draw), (3, 4, :draw)], bye: 0)
  club.set_active(4, false)
  expect next_lineup(club).bye is none
  expect club.add_player("Flo") == 5 and next_lineup(club).bye == 5
}

test "the side limit gives way to the rule on rematches" {
  // Ann and Cy were first twice, and each has played both of the others.
  var club = club_of(4)
  play(edit club, [(0, 1, :draw), (2, 3, :draw)])
  play(edit club, [(0, 3, :draw), (2, 1, :draw)])
  lineup = next_lineup(club)
  expect repeated_games(club, lineup) == 0 and over_in(club, lineup).size == 2
}

test "the side limit gives way to the rule on byes" {
  // Ann and Cy were first twice, and have had a bye. Ed has just arrived.
  var club = club_of(4)
  play(edit club, [(0, 1, :draw), (2, 3, :draw)])
  play(edit club, [(0, 3, :draw), (2, 1, :draw)])
  club.set_active(1, false)
  club.set_active(3, false)
  for (player, other) in [(Size(0), Size(2)), (2, 0)] {
    club.set_away(other, true)
    play(edit club, [], bye: player)
  }

  _ = club.add_player("Ed")
  lineup = next_lineup(club)
  expect lineup.bye == 4 and over_in(club, lineup).size == 1
}

test "once a rematch is certain, nobody goes over the side limit to save another" {
  // Ann and Cy haven't met, but were both first in their last two games.
  var club = club_of(4)
  play(edit club, [(1, 3, :draw), (0, 2, :both_absent)])
  play(edit club, [(0, 1, :draw), (2, 3, :draw)])
  play(edit club, [(0, 3, :draw), (2, 1, :draw)])
  lineup = next_lineup(club)
  expect repeated_games(club, lineup) == 2 and over_in(club, lineup).is_empty()
}

fn over_in(club: Tournament, lineup: Lineup) -> List<PlayerId> {
  model.over_limit(model.forms(club), lineup)
}

test "the proposal is the best of all the lineups, by the spec's rules and then the penalties" {
  var rng = random.new(3), forced_rematches = 0, forced_byes = 0, forced_over = 0
  for _ in 0..1200 {
    club = random_club(edit rng)
    forms = model.forms(club)
    fair = model.fair_lineups(club)
    proposal = next_lineup(club)
    expect fair.has(model.in_id_order(proposal))
    expect rank_of(club, forms, proposal) == fair.map(lineup => rank_of(club, forms, lineup)).min()

    byes = byes_taken(club, proposal)
    forced_rematches += Int(repeated_games(club, proposal) > 0)
    forced_byes += Int(model.to_pair(club).any(id => byes_taken(club, lineup_of([], id)) < byes))
    forced_over += Int(not model.over_limit(forms, proposal).is_empty())
  }

  // The rare cases have to come up, or this would pass without trying them.
  expect forced_rematches >= 20 and forced_byes >= 3 and forced_over >= 20
}

// How the guide ranks the fair lineups. Less is better.
fn rank_of(club: Tournament, forms: [Form], lineup: Lineup) -> (Int, Int, Int) {
  over = model.over_limit(forms, lineup).size
  (over, repeated_games(club, lineup), model.penalty(forms, lineup))
}

test "over nine rounds of forty players, nobody is more than two games out of balance" {
  var club = club_of(40), rng = random.new(4)
  for round in 0..9 {
    lineup = next_lineup(club)
    expect repeated_games(club, lineup) == 0
    club.add_round(lineup)
    for board in 0..20 { club.record(round, board, rng.choice(helpers.played)) }

    for form in model.forms(club) {
      expect form.sides.sum(side => if side == :first { 1 } else { -1 }).abs() <= 2
    }
  }
}

test "in 100 events of 24 players and 7 rounds, nobody has one side three games running" {
  var rng = random.new(12)
  for _ in 0..100 {
    var club = club_of(24)
    for round in 0..7 {
      club.add_round(next_lineup(club))
      for board in 0..12 { club.record(round, board, rng.choice(helpers.played)) }
    }

    for form in model.forms(club) {
      sides = form.sides.map(side => side.name).join(" ")
      expect not sides.contains("first first first") and not sides.contains("second second second")
    }
  }
}
