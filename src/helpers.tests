// Shorthand for setting up tournaments in tests.
import random
import ./lineup { Board, Lineup, PlayerId }
import ./tournament { Outcome, Tournament }

const names: List<Text> = ["Ann", "Bo", "Cy", "Di", "Ed", "Flo", "Gus", "Hal"]

// The players have those names, with ids from 0 in that order.
pub fn club_of(count: Size) -> Tournament {
  var club = Tournament.new()
  for id in 0..count {
    _ = club.add_player(if id < names.size { names[id] } else { "Player {id}" })
  }

  club
}

pub fn lineup_of(boards: [(PlayerId, PlayerId)], bye: PlayerId? = none) -> Lineup {
  Lineup { boards: boards.map(((first, second)) => Board { first, second }), bye }
}

// Adds a round with these games and their results.
pub fn play(edit club: Tournament, games: [(PlayerId, PlayerId, Outcome?)], bye: PlayerId? = none) {
  club.add_round(lineup_of(games.map(((first, second, _)) => (first, second)), bye))
  for board, (_, _, outcome) in games { club.record(club.rounds.size - 1, board, outcome) }
}

// Returns a symmetric table of costs below `spread`.
pub fn random_costs(count: Size, spread: Int, edit rng: random.Rng) -> List<List<Int>> {
  var costs = List.filled(count, List.filled(count, 0))
  for a in 0..count {
    for b in 0..a {
      costs[a][b] = rng.below(spread)
      costs[b][a] = costs[a][b]
    }
  }

  costs
}
