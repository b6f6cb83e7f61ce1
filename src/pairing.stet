// Pairs a round, by a weighted matching of the whole field. In an odd field, the bye is a game
// against an extra player, "nobody", so that it's chosen along with the boards.
import ./field { Field }
import ./lineup { Board, Lineup, PlayerId }
import ./matching { break_ties }
import ./weights

// Avoiding every rematch comes first, and then sharing out the byes. But once some rematch is
// certain, it's no longer a reason to give anyone an extra bye.
pub fn propose(field: Field) -> Lineup {
  rematches = cost_table(field, board => Int(field.is_rematch(board)), _ => 0)
  byes = cost_table(field, _ => 0, player => field.byes_of(player))
  penalties = cost_table(
    field,
    board => weights.board_penalty(field, weights.with_best_sides(field, board)),
    player => weights.bye_penalty(field, player),
  )

  best = cheapest_lineup(field, break_ties(rematches, break_ties(byes, penalties)))
  if field.rematches(best) == 0 { return best }
  cheapest_lineup(field, break_ties(byes, break_ties(rematches, penalties)))
}

fn nobody(field: Field) -> PlayerId { field.entrants.size }

fn cost_table(
  field: Field,
  of_board: fn(Board) -> Int,
  of_bye: fn(PlayerId) -> Int,
) -> List<List<Int>> {
  size = nobody(field) + 1
  List.filled_by(size, first => List.filled_by(size, second => {
    if first == second {
      0
    } else if first == nobody(field) or second == nobody(field) {
      of_bye(min(first, second))
    } else {
      of_board(Board { first, second })
    }
  }))
}

fn cheapest_lineup(field: Field, costs: [List<Int>]) -> Lineup {
  nodes = if field.players.size % 2 == 0 { field.players } else { field.players + [nobody(field)] }
  var lineup = Lineup { boards: [] }
  for board in matching.cheapest(nodes, costs) {
    if board.second == nobody(field) {
      lineup.bye = board.first
    } else {
      lineup.boards.push(weights.with_best_sides(field, board))
    }
  }

  lineup
}
