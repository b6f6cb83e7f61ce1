// The rounds as one player saw them. Standings and pairings both read these.
import ./lineup { PlayerId, Side }
import ./rules
import ./scoring { Appearance }
import ./tournament { Outcome, Round }

// Scores are counted in half points, so that a draw is a whole number.
pub type HalfPoints = Int

pub table Verdict | score: HalfPoints {
  won             | 2
  drew            | 1
  lost            | 0
  pending         | 0
}

const bye_score: HalfPoints = 2
const forfeit_score: HalfPoints = 2
const away_score: HalfPoints = 1

// `round` is counted from 0.
pub data Game { round: Size, opponent: PlayerId, side: Side, verdict: Verdict }

// A forfeited game was never played, so it isn't among the games.
pub data History { games: List<Game>, byes: Size, forfeit_wins: Size, rounds_away: Size }

table verdict_for(side: Side, outcome: Outcome?) -> Verdict {
  _       | none        => :pending
  _       | :draw       => :drew
  :first  | :first_won  => :won
  :second | :second_won => :won
  _       | _           => :lost
}

pub fn History.of(player: PlayerId, rounds: [Round]) -> History {
  claim every other: PlayerId {
    result.has_met(other) == rules.have_met(rounds, player, other)
  }

  claim result.byes == rules.byes_of(rounds, player)
  claim result.appearances() == scoring.appearances(rounds, player)
  claim result.forfeit_wins == scoring.forfeit_wins(rounds, player)
  claim result.rounds_away == scoring.rounds_away(rounds, player)

  var games = List<Game>(), forfeit_wins: Size = 0
  for number, round in rounds {
    for at, board in round.lineup.boards {
      invariant games.map(game => game.appearance())
        == scoring.appearances(rounds[..number], player) + scoring.appearances_in(round, at, player)
      invariant forfeit_wins
        == scoring.forfeit_wins(rounds[..number], player)
          + scoring.forfeit_wins_in(round, at, player)
      invariant every other: PlayerId {
        games.any(game => game.opponent == other)
          == (rules.have_met(rounds[..number], player, other)
            or rules.meet_in(round, at, player, other))
      }

      if board.first != player and board.second != player { continue }
      side: Side = if board.first == player { :first } else { :second }
      if round.outcomes[at] is some(outcome) and outcome.is_forfeit {
        if outcome.is_forfeit_win(side) { forfeit_wins += 1 }
        continue
      }

      games.push(Game {
        round: number,
        opponent: board.player(side.opposite()),
        side,
        verdict: verdict_for(side, round.outcomes[at]),
      })
    }
  }

  History {
    games,
    byes: rounds.count(round => round.lineup.bye == player),
    forfeit_wins,
    rounds_away: rounds.count(round => round.away.has(player)),
  }
}

pub spec fn History.has_met(self, other: PlayerId) -> Bool {
  @games.any(game => game.opponent == other)
}

pub spec fn Game.appearance(self) -> Appearance {
  half_points: Int? = if @verdict == :pending { none } else { @verdict.score }
  Appearance { opponent: @opponent, side: @side, half_points }
}

pub spec fn History.appearances(self) -> [Appearance] { @games.map(game => game.appearance()) }

pub fn History.score(self) -> HalfPoints {
  claim result
    == @appearances().sum(game => game.half_points else 0)
      + 2 * @byes
      + 2 * @forfeit_wins
      + @rounds_away

  @games.sum(game => game.verdict.score)
    + @byes * bye_score
    + @forfeit_wins * forfeit_score
    + @rounds_away * away_score
}

pub fn History.count_of(self, verdict: Verdict) -> Size {
  @games.count(game => game.verdict == verdict)
}

pub fn History.times_on(self, side: Side) -> Size {
  claim result == @appearances().map(game => game.side).count(had => had == side)

  @games.count(game => game.side == side)
}

pub fn History.last_side(self) -> Side? {
  claim result == @appearances().map(game => game.side).last()

  @games.last()?.side
}
