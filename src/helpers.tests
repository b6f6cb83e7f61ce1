// Shorthand for setting up tournaments in tests.
import json
import random
import ./lineup { Board, Lineup, PlayerId }
import ./tournament { Outcome, Tournament }

const names: List<Text> = ["Ann", "Bo", "Cy", "Dee", "Ed", "Flo", "Gus", "Hal"]

// The players have those names, with ids from 0 in that order.
pub fn club_of(count: Size) -> Tournament {
  var club = Tournament.new()
  for id in 0..count {
    _ = club.add_player(if id < names.size { names[id] } else { "Player {id}" })
  }

  club
}

pub fn club_named(typed: [Text]) -> Tournament {
  var club = Tournament.new()
  for name in typed { _ = club.add_player(name) }
  club
}

pub fn lineup_of(boards: [(PlayerId, PlayerId)], bye: PlayerId? = none) -> Lineup {
  Lineup { boards: boards.map(((first, second)) => Board { first, second }), bye }
}

// Adds a round with these games and their results.
pub fn play(edit club: Tournament, games: [(PlayerId, PlayerId, Outcome?)], bye: PlayerId? = none) {
  club.add_round(lineup_of(games.map(((first, second, _)) => (first, second)), bye))
  for board, (_, _, outcome) in games { club.record(club.rounds.size - 1, board, outcome) }
}

// Clears the last round's results, and takes it back.
pub fn drop_last_round(edit club: Tournament) {
  last = club.rounds.size - 1
  for board in 0..club.rounds[last].outcomes.size { club.record(last, board, none) }
  club.take_back()
}

// The same tournament, as a desk from before the side limit would have saved it.
pub fn before_side_limit(club: Tournament) -> Tournament {
  json.decode_saved<Tournament>(json.encode(club).replace(`,"has_side_limit":true`, ""))
}

// Returns a symmetric table of costs below `spread`.
pub fn random_costs(count: Size, spread: Int, edit rng: random.Rng) -> List<List<Int>> {
  var costs = List.filled(count, List.filled(count, 0))
  for a in 0..count {
    for b in 0..a {
      costs[a][b] = rng.below(spread)
      costs[b][a] = costs[a][b]
    }
  }

  costs
}

// Bo and Cy are still playing.
pub fn two_rounds_in() -> Tournament {
  var club = club_of(5)
  play(edit club, [(0, 1, :first_won), (2, 3, :draw)], bye: 4)
  play(edit club, [(4, 0, :second_won), (1, 2, none)], bye: 3)
  club
}

// Ann, Bo and Cy are left. Bo has had a bye and the others haven't, but he has played them both.
pub fn club_with_forced_bye() -> Tournament {
  var club = club_of(5)
  play(edit club, [(0, 1, :draw), (2, 3, :draw)], bye: 4)
  play(edit club, [(4, 0, :draw), (1, 2, :draw)], bye: 3)
  play(edit club, [(0, 3, :draw), (4, 2, :draw)], bye: 1)
  club.set_active(3, false)
  club.set_active(4, false)
  club
}

// Cy and Ed have been first twice, and Bo and Dee second twice.
pub fn six_at_the_side_limit() -> Tournament {
  var club = club_of(6)
  play(edit club, [(0, 1, :draw), (2, 3, :draw), (4, 5, :first_won)])
  play(edit club, [(5, 3, :first_won), (4, 1, :first_won), (2, 0, :first_won)])
  club
}

// Ann and Dee haven't met, but Bo and Cy have, so every pairing has one rematch or two.
pub fn club_with_forced_rematch() -> Tournament {
  var club = club_of(4)
  play(edit club, [(0, 1, :draw), (2, 3, :draw)])
  play(edit club, [(0, 2, :draw), (1, 3, :draw)])
  club.set_active(3, false)
  play(edit club, [(1, 2, :draw)], bye: 0)
  club.set_active(3, true)
  club
}

pub const played: [Outcome; 3] = [:first_won, :draw, :second_won]

// Any result, or none. One in five is a forfeit.
pub fn random_outcome(edit rng: random.Rng) -> Outcome? {
  forfeits: [Outcome; 3] = [:first_by_forfeit, :second_by_forfeit, :both_absent]
  if rng.below(5) == 0 { rng.choice(forfeits) } else { played.get(rng.below(4)) }
}

// Adds a round that's paired at random, with any results.
pub fn play_at_random(edit club: Tournament, edit rng: random.Rng) {
  var waiting = club.players_to_pair(), games = List<(PlayerId, PlayerId, Outcome?)>()
  rng.shuffle(edit waiting)
  for at in 0..waiting.size / 2 {
    games.push((waiting[2 * at], waiting[2 * at + 1], random_outcome(edit rng)))
  }

  play(edit club, games, bye: waiting.get(2 * games.size))
}

// Up to seven players, who come, go and are away over up to six rounds that are paired at random.
pub fn random_club(edit rng: random.Rng) -> Tournament {
  var club = club_of(2 + rng.below(6))
  for _ in 0..rng.below(7) {
    play_at_random(edit club, edit rng)
    for id in 0..club.players.size { club.set_active(id, rng.below(6) > 0) }
    for id in club.active_players() { club.set_away(id, rng.below(10) == 0) }
  }

  club
}

pub const direction_marks =
  "\u{61c}\u{200e}\u{200f}\u{202a}\u{202b}\u{202c}\u{202d}\u{202e}\u{2066}\u{2067}\u{2068}\u{2069}"
