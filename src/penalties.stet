// The guide's words on penalties and the side limit. Only claims use these, and they share no code
// or weights with the pairing that they judge, so a weight has to be changed both here and in
// weights.stet.
part proofs/penalties

import ./lineup { Board, Lineup, PlayerId, Side }
import ./rules
import ./scoring { Appearance }
import ./tournament { Forfeit, Round, Tournament }

// What a player's penalties depend on. The lists have an item for each game, oldest first.
pub spec data Form { score: Int, sides: List<Side>, opponents: List<PlayerId>, forfeit_wins: Int }

pub spec fn form_from(score: Int, games: [Appearance], forfeit_wins: Int) -> Form {
  Form {
    score,
    sides: games.map(game => game.side),
    opponents: games.map(game => game.opponent),
    forfeit_wins,
  }
}

pub spec fn form_in(rounds: [Round], player: PlayerId, score: Int) -> Form {
  form_from(score, scoring.appearances(rounds, player), scoring.forfeit_wins(rounds, player))
}

// Everyone's form before the next round, by id.
pub spec fn forms_after(tournament: Tournament) -> [Form] {
  rounds = tournament.rounds
  range_list(0, tournament.players.size)
    .map(id => form_in(rounds, id, scoring.score_of(rounds, id)))
}

pub spec fn form_of(forms: [Form], player: PlayerId) -> Form {
  forms.get(player) else form_from(0, [], 0)
}

// A seat on this side puts the player over the side limit.
pub spec fn is_over(form: Form, side: Side) -> Bool {
  games = form.sides.size
  (games >= 2 and form.sides[games - 1] == side and form.sides[games - 2] == side)
    or form.sides.count(had => had == side) >= form.sides.count(had => had != side) + 2
}

pub spec fn over_in(forms: [Form], lineup: Lineup) -> Int {
  lineup.boards.sum(board => {
    Int(is_over(form_of(forms, board.first), :first))
      + Int(is_over(form_of(forms, board.second), :second))
  })
}

pub spec fn squared(number: Int) -> Int { number * number }

pub spec fn of_side(form: Form, side: Side) -> Int {
  surplus = form.sides.count(had => had == side) - form.sides.count(had => had != side)
  60 * squared(max(surplus, 0)) + 20 * Int(form.sides.last() == side)
}

pub spec fn of_board(forms: [Form], board: Board) -> Int {
  first = form_of(forms, board.first)
  second = form_of(forms, board.second)
  100 * squared(first.score - second.score)
    + of_side(first, :first)
    + of_side(second, :second)
    + 2000 * first.opponents.count(id => id == board.second)
}

pub spec fn of_best_sides(forms: [Form], board: Board) -> Int {
  min(of_board(forms, board), of_board(forms, Board { first: board.second, second: board.first }))
}

pub spec fn lead_over_lowest(forms: [Form], players: [PlayerId], score: Int) -> Int {
  claim result >= 0 and every id in players { result >= score - form_of(forms, id).score }
  claim result == 0 or any id in players { result == score - form_of(forms, id).score }

  last = players.last() else return 0
  max(
    lead_over_lowest(forms, players[..players.size - 1], score),
    score - form_of(forms, last).score,
  )
}

// `players` are all those who are being paired.
pub spec fn of_bye(forms: [Form], players: [PlayerId], player: PlayerId) -> Int {
  form = form_of(forms, player)
  100 * squared(lead_over_lowest(forms, players, form.score))
    + 2000 * Int(form.sides.size == 0)
    + 2000 * form.forfeit_wins
}

pub spec fn of_lineup(forms: [Form], players: [PlayerId], lineup: Lineup) -> Int {
  games = lineup.boards.sum(board => of_board(forms, board))
  if lineup.bye is some(player) { games + of_bye(forms, players, player) } else { games }
}

// No complete lineup that's as fair puts fewer over the side limit. Of those that put as few, none
// has fewer rematches, or as many and a lower penalty.
pub spec fn is_best(tournament: Tournament, players: [PlayerId], lineup: Lineup) -> Bool {
  rounds = tournament.rounds
  forms = forms_after(tournament)
  every other: Lineup {
    if rules.is_complete(other, players) and rules.is_as_fair(rounds, other, lineup) {
      (
        over_in(forms, lineup),
        rules.rematch_count(rounds, lineup),
        of_lineup(forms, players, lineup),
      )
        <= (
          over_in(forms, other),
          rules.rematch_count(rounds, other),
          of_lineup(forms, players, other),
        )
    }
  }
}
