// The firm limit on sides: nobody should get one side three games running, or go three games out
// of balance.
import ./field { Field }
import ./history { History }
import ./lineup { Board, Lineup, PlayerId, Side }

// True if a seat on this side would put the player over the limit.
fn is_over(field: Field, player: PlayerId, side: Side) -> Bool {
  claim result == field.is_over(player, side)

  // A seat within the limit never makes it three games running, or three more than on the other
  // side.
  spec sides = field.entrants[player].form().sides + [side]
  claim if field.has_side_limit and not result {
    (sides.size < 3 or sides[sides.size - 3..] != [side, side, side])
      and 2 * sides.count(had => had == side) - sides.size < 3
  }

  field.has_side_limit and goes_over(field.entrants[player].history, side)
}

// The limit itself, whether or not a round was paired under it.
pub fn goes_over(history: History, side: Side) -> Bool {
  is_run = history.games.last_items(2).count(game => game.side == side) == 2
  is_run or history.times_on(side) - history.times_on(side.opposite()) >= 2
}

pub fn over_on(field: Field, board: Board) -> Size {
  claim result == field.over_on(board)

  Int(is_over(field, board.first, :first)) + Int(is_over(field, board.second, :second))
}

// How many the board puts over the limit with its better sides.
pub fn fewest_over(field: Field, board: Board) -> Size {
  claim result == field.fewest_over(board)

  min(over_on(field, board), over_on(field, board.turned()))
}

// Everyone whom the lineup puts over the limit, in the order of their seats.
pub fn players_over(field: Field, lineup: Lineup) -> List<PlayerId> {
  claim result.size == field.over_count(lineup)
  claim every player: PlayerId {
    result.has(player) == lineup.boards.any(board => {
      (board.first == player and field.is_over(player, :first))
        or (board.second == player and field.is_over(player, :second))
    })
  }

  var players = List<PlayerId>()
  for board in lineup.boards {
    if is_over(field, board.first, :first) { players.push(board.first) }
    if is_over(field, board.second, :second) { players.push(board.second) }
  }

  players
}
