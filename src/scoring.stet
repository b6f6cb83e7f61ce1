// The guide's words on scores and tiebreaks, stated over the confirmed rounds. Only claims use
// these, and they share no code with the standings that they judge.
part proofs/scoring

import ./lineup { Board, PlayerId, Side }
import ./rules
import ./tournament { Outcome, Round }

// One player's part in one game. `half_points` is none until the game has a result.
pub spec data Appearance { opponent: PlayerId, side: Side, half_points: Int? }

// A forfeited game was never played.
pub spec fn appearance_on(board: Board, outcome: Outcome?, player: PlayerId) -> [Appearance] {
  if rules.is_forfeit(outcome) { return [] }
  if board.first == player {
    [Appearance { opponent: board.second, side: :first, half_points: share(outcome, :first_won) }]
  } else if board.second == player {
    [Appearance { opponent: board.first, side: :second, half_points: share(outcome, :second_won) }]
  } else {
    []
  }
}

spec fn share(outcome: Outcome?, win: Outcome) -> Int? {
  entered = outcome else return none
  if entered == win { 2 } else if entered == :draw { 1 } else { 0 }
}

// The player's games on the first `count` boards of a round.
pub spec fn appearances_in(round: Round, count: Int, player: PlayerId) -> [Appearance] {
  range_list(0, count).flat_map(at => appearance_at(round, at, player))
}

pub spec fn appearance_at(round: Round, at: Int, player: PlayerId) -> [Appearance] {
  board = round.lineup.boards.get(at) else return []
  outcome = round.outcomes.get(at) else return []
  appearance_on(board, outcome, player)
}

// All of the player's games, in the order that they were played.
pub spec fn appearances(rounds: [Round], player: PlayerId) -> [Appearance] {
  rounds.flat_map(round => appearances_in(round, round.lineup.boards.size, player))
}

pub spec fn is_forfeit_win(round: Round, at: Int, player: PlayerId) -> Bool {
  board = round.lineup.boards.get(at) else return false
  outcome = round.outcomes.get(at) else return false
  if board.first == player {
    outcome == :first_by_forfeit
  } else {
    board.second == player and outcome == :second_by_forfeit
  }
}

// How many of a round's first `count` boards the player won by forfeit.
pub spec fn forfeit_wins_in(round: Round, count: Int, player: PlayerId) -> Int {
  range_list(0, count).count(at => is_forfeit_win(round, at, player))
}

pub spec fn forfeit_wins(rounds: [Round], player: PlayerId) -> Int {
  rounds.sum(round => forfeit_wins_in(round, round.lineup.boards.size, player))
}

pub spec fn rounds_away(rounds: [Round], player: PlayerId) -> Int {
  rounds.count(round => round.away.has(player))
}

// In half points.
pub spec fn score_of(rounds: [Round], player: PlayerId) -> Int {
  appearances(rounds, player).sum(game => game.half_points else 0)
    + 2 * forfeit_wins(rounds, player)
    + 2 * rules.byes_of(rounds, player)
    + rounds_away(rounds, player)
}

// In half points. A game with no result adds nothing.
pub spec fn buchholz_of(rounds: [Round], player: PlayerId) -> Int {
  appearances(rounds, player).sum(game => {
    if game.half_points is none { 0 } else { score_of(rounds, game.opponent) }
  })
}

// In quarter points.
pub spec fn sonneborn_berger_of(rounds: [Round], player: PlayerId) -> Int {
  appearances(rounds, player).sum(game => credit_for(rounds, game))
}

// All of a beaten opponent's score, and half of a drawn one's.
pub spec fn credit_for(rounds: [Round], game: Appearance) -> Int {
  match game.half_points {
    2 => 2 * score_of(rounds, game.opponent)
    1 => score_of(rounds, game.opponent)
    else => 0
  }
}

pub spec fn wins_of(rounds: [Round], player: PlayerId) -> Int {
  appearances(rounds, player).count(game => game.half_points == 2)
}

// What players are ranked by, in order.
pub spec fn merit_of(rounds: [Round], player: PlayerId) -> (Int, Int, Int, Int) {
  (
    score_of(rounds, player),
    buchholz_of(rounds, player),
    sonneborn_berger_of(rounds, player),
    wins_of(rounds, player),
  )
}

// The half points that the result on one board is worth to anyone in the tournament.
pub spec fn award(round: Round, at: Int, player: PlayerId) -> Int {
  board = round.lineup.boards.get(at) else return 0
  outcome = round.outcomes.get(at) else return 0
  if player != board.first and player != board.second { return 0 }
  match outcome {
    :first_won | :first_by_forfeit => if player == board.first { 2 } else { 0 }
    :second_won | :second_by_forfeit => if player == board.first { 0 } else { 2 }
    :draw => 1
    :both_absent | none => 0
  }
}
