import ./helpers { club_of, lineup_of, play }

test "a withdrawn player keeps the board they have, and can come back" {
  var club = club_of(3)
  play(edit club, [(0, 1, none)], bye: 2)
  club.set_active(1, false)
  expect club.active_players() == [0, 2] and club.rounds[0].lineup == lineup_of([(0, 1)], bye: 2)
  club.set_active(1, true)
  expect club.active_players() == [0, 1, 2]
}

test "a mark is used up by its round, and cancelled by a withdrawal" {
  var club = club_of(4)
  club.set_away(3, true)
  club.set_away(1, true)
  expect club.players_to_pair() == [0, 2] and club.away_players() == [1, 3]

  play(edit club, [(0, 2, none)])
  expect club.rounds[0].away == [1, 3] and club.players_to_pair() == [0, 1, 2, 3]

  club.set_away(1, true)
  club.set_away(2, true)
  club.set_active(1, false)
  club.set_active(1, true)
  expect club.away_players() == [2] and club.rounds[0].away == [1, 3]
}

test "taking back rounds keeps all that was changed since, and marks nobody who's withdrawn" {
  var club = club_of(5)
  play(edit club, [(0, 1, :draw), (2, 3, :draw)], bye: 4)
  var expected = copy club
  for id in [Size(2), 3, 4] { club.set_away(id, true) }
  play(edit club, [(1, 0, none)])
  club.set_away(4, true)
  play(edit club, [(0, 2, none), (1, 3, none)])

  club.set_active(2, false)
  club.set_active(3, false)
  club.set_active(3, true)
  club.rename(0, "Annabel")
  club.record(0, 0, :both_absent)
  club.take_back()
  club.take_back()

  expected.set_active(2, false)
  expected.rename(0, "Annabel")
  expected.record(0, 0, :both_absent)
  expect club.players == expected.players and club.rounds == expected.rounds
  expect club.marks.map(mark => (mark.round, mark.player)).sorted() == [(1, 3), (1, 4), (2, 4)]

  club.set_active(4, false)
  expect club.marks.keys() == [Mark { player: 3, round: 1 }]
}

test "a correction changes one result and no pairing" {
  var club = club_of(4)
  play(edit club, [(0, 1, :first_won), (2, 3, :draw)])
  play(edit club, [(2, 0, :second_won), (1, 3, none)])
  before = club.rounds.map(round => round.lineup)

  club.record(0, 0, :second_won)
  expect club.rounds.map(round => round.lineup) == before
  expect club.rounds.map(round => round.outcomes) == [[:second_won, :draw], [:second_won, none]]
  expect club.rounds.map(round => round.missing_results()) == [0, 1]
}

test "several players are added in order, or none of them is" {
  var club = club_of(1)
  expect club.add_players(["Bo", "ann", "\x07"]) fails BadName { at: 1, problem: :taken }
  expect club.add_players(["Bo", "Cy", "BO"]) fails BadName { at: 2, problem: :taken }
  expect club.add_players(["Bo", "\x07"]) fails BadName { at: 1, problem: :unprintable }
  expect club == club_of(1)
  club.add_players([" Bo ", "Cy"])
  expect club == club_of(3)
}
