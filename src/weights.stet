// The penalties that make one pairing better than another. The rules on rematches, byes and the
// side limit come before all of these, and are in pairing.stet.
import ./field { Field }
import ./history { History }
import ./lineup { Board, Lineup, PlayerId, Side }
import ./penalties
import ./side_limit

// Two boards that are each half a point apart cost 200. That's more than two players going from one
// game out of balance to two (160). Going three out is over the side limit, so these only choose
// among the pairings that put equally few over it.
pub table Factor | weight: Int | title: Str           | unit: Str {
  score_gap      | 100         | "Score gap"          | "× (gap in half points)²"
  uneven_sides   | 60          | "Uneven sides"       | "× (surplus of games on that side)²"
  same_side      | 20          | "Same side again"    | "for repeating the last game's side"
  met_before     | 2000        | "Met before"         | "× earlier meetings"
  bye_score      | 100         | "Bye's score gap"    | "× (half points above the lowest)²"
  bye_unplayed   | 2000        | "Bye before a game"  | "for someone who hasn't played yet"
  bye_forfeits   | 2000        | "Bye's forfeit wins" | "× wins by forfeit"
}

pub data Charge { factor: Factor, units: Int }

pub fn Charge.penalty(self) -> Int { @factor.weight * @units }

pub fn board_charges(field: Field, board: Board) -> [Charge; 4] {
  first = field.entrants[board.first]
  second = field.entrants[board.second]
  uneven = surplus(first.history, :first).pow(2) + surplus(second.history, :second).pow(2)
  repeated = Int(first.history.last_side() == :first) + Int(second.history.last_side() == :second)
  [
    Charge { factor: :score_gap, units: (first.score - second.score).pow(2) },
    Charge { factor: :uneven_sides, units: uneven },
    Charge { factor: :same_side, units: repeated },
    Charge { factor: :met_before, units: field.meetings(board) },
  ]
}

pub fn bye_charges(field: Field, player: PlayerId) -> [Charge; 3] {
  entrant = field.entrants[player]
  [
    Charge { factor: :bye_score, units: lead_over_lowest(field, entrant.score).pow(2) },
    Charge { factor: :bye_unplayed, units: Int(entrant.history.games.is_empty()) },
    Charge { factor: :bye_forfeits, units: entrant.history.forfeit_wins },
  ]
}

fn lead_over_lowest(field: Field, score: Int) -> Int {
  claim result == penalties.lead_over_lowest(field.forms(), field.players, score)

  var lowest = score
  for id in field.players { lowest = min(lowest, field.entrants[id].score) }

  score - lowest
}

// How many more games the player has had on this side than on the other, if any.
fn surplus(history: History, side: Side) -> Int {
  max(history.times_on(side) - history.times_on(side.opposite()), 0)
}

pub fn board_penalty(field: Field, board: Board) -> Int {
  claim result == penalties.of_board(field.forms(), board)

  board_charges(field, board).sum(charge => charge.penalty())
}

pub fn bye_penalty(field: Field, player: PlayerId) -> Int {
  claim result == penalties.of_bye(field.forms(), field.players, player)

  bye_charges(field, player).sum(charge => charge.penalty())
}

pub fn lineup_penalty(field: Field, lineup: Lineup) -> Int {
  claim result == penalties.of_lineup(field.forms(), field.players, lineup)

  games = lineup.boards.sum(board => board_penalty(field, board))
  if lineup.bye is some(player) { games + bye_penalty(field, player) } else { games }
}

// Seats two players the way round that puts fewer over the side limit, or else the cheaper way. If
// it's a tie, the one who is given as first changes sides from their last game.
pub fn with_best_sides(field: Field, board: Board) -> Board {
  claim result == board or result == Board { first: board.second, second: board.first }
  claim field.over_on(result) == field.fewest_over(board)
  claim penalties.of_board(field.forms(), result) == field.best_penalty(board)

  turned = board.turned()
  spared = side_limit.over_on(field, board) - side_limit.over_on(field, turned)
  if spared != 0 {
    return if spared > 0 { turned } else { board }
  }

  saving = board_penalty(field, board) - board_penalty(field, turned)
  if saving > 0 or (saving == 0 and field.entrants[board.first].history.last_side() == :first) {
    turned
  } else {
    board
  }
}
