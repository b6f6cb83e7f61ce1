import random
import ./helpers { club_of, lineup_of, play }

test "a name is trimmed, and can't be blank, unprintable or someone else's" {
  var club = club_of(2)
  expect club.add_player("  Zoë ") == 2 and club.players[2].name == "Zoë"
  expect club.add_player(" ") fails NameError.blank
  expect club.add_player("a\x1b[2J") fails NameError.unprintable
  expect club.add_player("ZOË") fails NameError.taken
  expect club.rename(0, "bo") fails NameError.taken
  expect club.players.map(player => player.name) == ["Ann", "Bo", "Zoë"]
}

test "a pasted name can't pass for blank or for someone else's" {
  var club = club_of(0)
  _ = club.add_player("Ann Lee")
  expect club.add_player("Ann\u{a0}Lee") fails NameError.taken
  expect club.add_player("\u{feff}Ann Lee") fails NameError.taken
  expect club.add_player("\u{200b}") fails NameError.blank
}

const spaces: List<Text> = [" ", "  ", "\u{a0}", "\u{202f}", "\u{3000}", " \u{200b} "]

const unseen: List<Text> = [
  "",
  "",
  "\u{200b}",
  "\u{200d}",
  "\u{2060}",
  "\u{feff}",
  "\u{ad}",
  "\u{3164}",
]

// Spells the words with any spaces around them, and anything unseen between their letters.
fn disguised(words: [Text], edit rng: random.Rng) -> Text {
  var name = unseen[rng.below(unseen.size)]
  for word in words {
    for letter in word.chars { name.add("{letter}{unseen[rng.below(unseen.size)]}") }
    name.add(spaces[rng.below(spaces.size)])
  }

  name
}

test "a name is refused exactly when it reads as nothing, or as someone else's" {
  readings: List<List<Text>> = [
    [],
    ["Eve"],
    ["Eve", "Lee"],
    ["EveLee"],
    ["Eve", "Lée"],
    ["李", "安"],
  ]
  var rng = random.new(3)
  for _ in 0..300 {
    var club = club_of(1)
    (first, second) = (readings[1 + rng.below(5)], readings[rng.below(6)])
    _ = club.add_player(disguised(first, edit rng))
    typed = disguised(second, edit rng)
    if second.is_empty() or second == first {
      problem: NameError = if second.is_empty() { :blank } else { :taken }
      expect club.add_player(typed) fails problem
      expect club.rename(0, typed) fails problem
    } else {
      expect club.add_player(typed) == 2
    }
  }
}

test "a player can change the spelling of their own name" {
  var club = club_of(2)
  club.rename(0, "ANN")
  expect club.players[0].name == "ANN"
}

test "a withdrawn player keeps the board they have, and can come back" {
  var club = club_of(3)
  play(edit club, [(0, 1, none)], bye: 2)
  club.set_active(1, false)
  expect club.active_players() == [0, 2] and club.rounds[0].lineup == lineup_of([(0, 1)], bye: 2)
  club.set_active(1, true)
  expect club.active_players() == [0, 1, 2]
}

test "a mark is used up by its round, and cancelled by a withdrawal" {
  var club = club_of(4)
  club.set_away(3, true)
  club.set_away(1, true)
  expect club.players_to_pair() == [0, 2] and club.away_players() == [1, 3]

  play(edit club, [(0, 2, none)])
  expect club.rounds[0].away == [1, 3] and club.players_to_pair() == [0, 1, 2, 3]

  club.set_away(1, true)
  club.set_away(2, true)
  club.set_active(1, false)
  club.set_active(1, true)
  expect club.away_players() == [2] and club.rounds[0].away == [1, 3]
}

test "taking back rounds keeps all that was changed since, and marks nobody who's withdrawn" {
  var club = club_of(5)
  play(edit club, [(0, 1, :draw), (2, 3, :draw)], bye: 4)
  var expected = copy club
  for id in [Size(2), 3, 4] { club.set_away(id, true) }
  play(edit club, [(1, 0, none)])
  club.set_away(4, true)
  play(edit club, [(0, 2, none), (1, 3, none)])

  club.set_active(2, false)
  club.set_active(3, false)
  club.set_active(3, true)
  club.rename(0, "Annabel")
  club.record(0, 0, :both_absent)
  club.take_back()
  club.take_back()

  expected.set_active(2, false)
  expected.rename(0, "Annabel")
  expected.record(0, 0, :both_absent)
  expect club.players == expected.players and club.rounds == expected.rounds
  expect club.marks.map(mark => (mark.round, mark.player)).sorted() == [(1, 3), (1, 4), (2, 4)]

  club.set_active(4, false)
  expect club.marks.keys() == [Mark { player: 3, round: 1 }]
}

test "a correction changes one result and no pairing" {
  var club = club_of(4)
  play(edit club, [(0, 1, :first_won), (2, 3, :draw)])
  play(edit club, [(2, 0, :second_won), (1, 3, none)])
  before = club.rounds.map(round => round.lineup)

  club.record(0, 0, :second_won)
  expect club.rounds.map(round => round.lineup) == before
  expect club.rounds.map(round => round.outcomes) == [[:second_won, :draw], [:second_won, none]]
  expect club.rounds.map(round => round.missing_results()) == [0, 1]
}

test "several players are added in order, or none of them is" {
  var club = club_of(1)
  expect club.add_players(["Bo", "ann", "\x07"]) fails BadName { at: 1, problem: :taken }
  expect club.add_players(["Bo", "Cy", "BO"]) fails BadName { at: 2, problem: :taken }
  expect club.add_players(["Bo", "\x07"]) fails BadName { at: 1, problem: :unprintable }
  expect club == club_of(1)
  club.add_players([" Bo ", "Cy"])
  expect club == club_of(3)
}
