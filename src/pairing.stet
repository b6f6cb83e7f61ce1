// Pairs a round, by a weighted matching of the whole field. In an odd field, the bye is a game
// against an extra player, "nobody", so that it's chosen along with the boards.
import ./field { Field }
import ./lineup { Board, Lineup, PlayerId }
import ./matching { break_ties, cost_of, fits, is_perfect, total_cost }
import ./penalties
import ./rules { is_complete }
import ./side_limit
import ./weights

// Avoiding every rematch comes first, then sharing out the byes, and then the side limit. But once
// some rematch is certain, it's no longer a reason to give anyone an extra bye, or to put them over
// the limit.
pub fn propose(field: Field) -> Lineup {
  require field.players.size <= field.entrants.size
  require field.players.all(id => id < field.entrants.size)
  claim is_complete(result, field.players)
  claim every other: Lineup {
    if is_complete(other, field.players) { field.is_as_fair(result, other) }
  }

  claim every other: Lineup {
    if is_complete(other, field.players) and field.is_as_fair(other, result) {
      field.is_as_good(result, other)
    }
  }

  rematches = rematch_costs(field)
  byes = bye_costs(field)
  over_limit = limit_costs(field)
  charges = penalty_costs(field)
  prove every lineup: Lineup { costs_are_a_floor(field, lineup) } by {
    best_sides_are_best(field, lineup)
  }

  best = best_lineup(field, rematches, byes, over_limit, charges)
  if field.rematches(best) == 0 { return best }
  best_lineup(field, byes, over_limit, rematches, charges)
}

fn nobody(field: Field) -> PlayerId { field.entrants.size }

spec fn is_sound(field: Field) -> Bool {
  field.players.size <= field.entrants.size
    and every id in field.players { id < field.entrants.size }
}

// The lineup's boards, with one more for the bye.
spec fn as_matching(field: Field, lineup: Lineup) -> [Board] {
  player = lineup.bye else return lineup.boards
  lineup.boards + [Board { first: player, second: field.entrants.size }]
}

spec fn lineup_cost(field: Field, costs: [List<Int>], lineup: Lineup) -> Int {
  total_cost(costs, as_matching(field, lineup))
}

fn rematch_costs(field: Field) -> List<List<Int>> {
  proved require is_sound(field)
  claim result.size == field.entrants.size + 1
  claim every lineup: Lineup {
    if is_complete(lineup, field.players) {
      lineup_cost(field, result, lineup) == field.rematch_count(lineup)
    }
  }

  costs = cost_table(field, board => Int(field.is_rematch(board)), _ => 0)
  prove every lineup: Lineup {
    if is_complete(lineup, field.players) {
      lineup_cost(field, costs, lineup) == field.rematch_count(lineup)
    }
  } by {
    seats_are_known(field, lineup)
    prove every board in lineup.boards { cost_of(costs, board) == Int(field.has_met(board)) }
  }

  costs
}

fn bye_costs(field: Field) -> List<List<Int>> {
  proved require is_sound(field)
  claim result.size == field.entrants.size + 1
  claim every lineup: Lineup {
    if is_complete(lineup, field.players) {
      lineup_cost(field, result, lineup) == field.bye_count(lineup)
    }
  }

  costs = cost_table(field, _ => 0, player => field.byes_of(player))
  prove every lineup: Lineup {
    if is_complete(lineup, field.players) {
      lineup_cost(field, costs, lineup) == field.bye_count(lineup)
    }
  } by {
    seats_are_known(field, lineup)
    prove every board in lineup.boards { cost_of(costs, board) == 0 }
  }

  costs
}

// In this table and the next, a board costs what it would with the better sides, which are chosen
// after the matching.
fn limit_costs(field: Field) -> List<List<Int>> {
  proved require is_sound(field)
  claim result.size == field.entrants.size + 1
  claim every lineup: Lineup {
    if is_complete(lineup, field.players) {
      lineup_cost(field, result, lineup) == fewest_over(field, lineup.boards)
    }
  }

  costs = cost_table(field, board => side_limit.fewest_over(field, board), _ => 0)
  prove every lineup: Lineup {
    if is_complete(lineup, field.players) {
      lineup_cost(field, costs, lineup) == fewest_over(field, lineup.boards)
    }
  } by {
    seats_are_known(field, lineup)
    prove every board in lineup.boards { cost_of(costs, board) == field.fewest_over(board) }
  }

  costs
}

fn penalty_costs(field: Field) -> List<List<Int>> {
  proved require is_sound(field)
  claim result.size == field.entrants.size + 1
  claim every lineup: Lineup {
    if is_complete(lineup, field.players) {
      lineup_cost(field, result, lineup) == best_penalty(field, lineup)
    }
  }

  costs = cost_table(
    field,
    board => weights.board_penalty(field, weights.with_best_sides(field, board)),
    player => weights.bye_penalty(field, player),
  )
  prove every lineup: Lineup {
    if is_complete(lineup, field.players) {
      lineup_cost(field, costs, lineup) == best_penalty(field, lineup)
    }
  } by {
    seats_are_known(field, lineup)
    prove every board in lineup.boards { cost_of(costs, board) == field.best_penalty(board) }
    prove if lineup.bye is some(player) {
      cost_of(costs, Board { first: player, second: field.entrants.size })
        == penalties.of_bye(field.forms(), field.players, player)
    }

    prove total_cost(costs, lineup.boards) == lineup.boards.sum(board => field.best_penalty(board))
  }

  costs
}

spec fn fewest_over(field: Field, boards: [Board]) -> Int {
  boards.sum(board => field.fewest_over(board))
}

spec fn best_penalty(field: Field, lineup: Lineup) -> Int {
  lineup.boards.sum(board => field.best_penalty(board))
    + field.penalty(Lineup { boards: [], bye: lineup.bye })
}

spec fn has_best_sides(field: Field, lineup: Lineup) -> Bool {
  every board in lineup.boards {
    field.over_on(board) == field.fewest_over(board)
      and penalties.of_board(field.forms(), board) == field.best_penalty(board)
  }
}

inline fn cost_table(
  field: Field,
  of_board: fn(Board) -> Int,
  of_bye: fn(PlayerId) -> Int,
) -> List<List<Int>> {
  size = nobody(field) + 1
  List.filled_by(size, first => List.filled_by(size, second => {
    if first < nobody(field) and second < nobody(field) {
      of_board(Board { first, second })
    } else if first == second {
      0
    } else {
      of_bye(min(first, second))
    }
  }))
}

// Each table of costs only decides between lineups that are level on those before it.
fn best_lineup(
  field: Field,
  first: [List<Int>],
  second: [List<Int>],
  third: [List<Int>],
  last: [List<Int>],
) -> Lineup {
  proved require is_sound(field)
    and first.size == field.entrants.size + 1
    and second.size == first.size
    and third.size == first.size
  claim is_complete(result, field.players) and has_best_sides(field, result)
  claim every other: Lineup {
    if is_complete(other, field.players) {
      (
        lineup_cost(field, first, result),
        lineup_cost(field, second, result),
        lineup_cost(field, third, result),
        lineup_cost(field, last, result),
      )
        <= (
          lineup_cost(field, first, other),
          lineup_cost(field, second, other),
          lineup_cost(field, third, other),
          lineup_cost(field, last, other),
        )
    }
  }

  best = cheapest_lineup(field, break_ties(first, break_ties(second, break_ties(third, last))))
  prove every lineup: Lineup {
    if is_complete(lineup, field.players) { fits(as_matching(field, lineup), first.size) }
  } by {
    seats_are_known(field, lineup)
  }

  best
}

fn cheapest_lineup(field: Field, costs: [List<Int>]) -> Lineup {
  claim is_complete(result, field.players) and has_best_sides(field, result)
  claim every other: Lineup {
    if is_complete(other, field.players) {
      lineup_cost(field, costs, result) <= lineup_cost(field, costs, other)
    }
  }

  nodes = if field.players.size % 2 == 0 { field.players } else { field.players + [nobody(field)] }
  matched = matching.cheapest(nodes, costs)
  var lineup = Lineup { boards: [] }
  for board in matched {
    invariant has_best_sides(field, lineup)

    if board.second == nobody(field) {
      lineup.bye = board.first
    } else {
      lineup.boards.push(weights.with_best_sides(field, board))
    }
  }

  bye_cost = if lineup.bye is some(player) { costs[player][nobody(field)] } else { 0 }
  is_same_cost = matching.total(costs, lineup.boards) + bye_cost == matching.total(costs, matched)
  if not is_same_cost or not lineup.is_complete(field.players) {
    panic("seating spoiled the matching")
  }

  prove every other: Lineup {
    if is_complete(other, field.players) { is_perfect(as_matching(field, other), nodes) }
  } by {
    is_a_matching(field, other, nodes)
  }

  lineup
}

proof fn is_a_matching(field: Field, lineup: Lineup, nodes: [Size]) {
  require is_complete(lineup, field.players)
  require nodes
    == if field.players.size % 2 == 0 {
      field.players
    } else {
      field.players + [field.entrants.size]
    }

  claim is_perfect(as_matching(field, lineup), nodes)
}

proof fn seats_are_known(field: Field, lineup: Lineup) {
  require is_sound(field), is_complete(lineup, field.players)
  claim every board in lineup.boards {
    board.first < field.entrants.size and board.second < field.entrants.size
  }

  claim if lineup.bye is some(player) { player < field.entrants.size }
  claim lineup.boards.size <= field.entrants.size
}

// Other sides can only lower a lineup's penalty by putting more players over the side limit.
spec fn costs_are_a_floor(field: Field, lineup: Lineup) -> Bool {
  least = (fewest_over(field, lineup.boards), best_penalty(field, lineup))
  actual = (field.over_count(lineup), field.penalty(lineup))
  least <= actual and if has_best_sides(field, lineup) { least == actual }
}

proof fn best_sides_are_best(field: Field, lineup: Lineup) {
  claim costs_are_a_floor(field, lineup)

  decreases lineup.boards.size

  if lineup.boards.size > 0 {
    best_sides_are_best(field, Lineup { ..lineup, boards: lineup.boards[..lineup.boards.size - 1] })
  }
}
