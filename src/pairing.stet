// Pairs a round, by a weighted matching of the whole field. In an odd field, the bye is a game
// against an extra player, "nobody", so that it's chosen along with the boards.
import ./field { Field }
import ./lineup { Board, Lineup, PlayerId }
import ./matching { break_ties, cost_of, fits, is_perfect, total_cost }
import ./penalties
import ./rules { is_complete }
import ./weights

// Avoiding every rematch comes first, and then sharing out the byes. But once some rematch is
// certain, it's no longer a reason to give anyone an extra bye.
pub fn propose(field: Field) -> Lineup {
  require field.players.size <= field.entrants.size
  require field.players.all(id => id < field.entrants.size)
  claim is_complete(result, field.players)
  claim every other: Lineup {
    if is_complete(other, field.players) { field.is_as_fair(result, other) }
  }

  claim every other: Lineup {
    if is_complete(other, field.players) and field.is_as_fair(other, result) {
      field.is_as_good(result, other)
    }
  }

  rematches = rematch_costs(field)
  byes = bye_costs(field)
  charges = penalty_costs(field)

  best = best_lineup(field, rematches, byes, charges)
  if field.rematches(best) == 0 { return best }
  best_lineup(field, byes, rematches, charges)
}

fn nobody(field: Field) -> PlayerId { field.entrants.size }

spec fn is_sound(field: Field) -> Bool {
  field.players.size <= field.entrants.size
    and every id in field.players { id < field.entrants.size }
}

// The lineup's boards, with one more for the bye.
spec fn as_matching(field: Field, lineup: Lineup) -> [Board] {
  player = lineup.bye else return lineup.boards
  lineup.boards + [Board { first: player, second: field.entrants.size }]
}

spec fn lineup_cost(field: Field, costs: [List<Int>], lineup: Lineup) -> Int {
  total_cost(costs, as_matching(field, lineup))
}

fn rematch_costs(field: Field) -> List<List<Int>> {
  proved require is_sound(field)
  claim result.size == field.entrants.size + 1
  claim every lineup: Lineup {
    if is_complete(lineup, field.players) {
      lineup_cost(field, result, lineup) == field.rematch_count(lineup)
    }
  }

  costs = cost_table(field, board => Int(field.is_rematch(board)), _ => 0)
  prove every lineup: Lineup {
    if is_complete(lineup, field.players) {
      lineup_cost(field, costs, lineup) == field.rematch_count(lineup)
    }
  } by {
    seats_are_known(field, lineup)
    prove every board in lineup.boards { cost_of(costs, board) == Int(field.has_met(board)) }
  }

  costs
}

fn bye_costs(field: Field) -> List<List<Int>> {
  proved require is_sound(field)
  claim result.size == field.entrants.size + 1
  claim every lineup: Lineup {
    if is_complete(lineup, field.players) {
      lineup_cost(field, result, lineup) == field.bye_count(lineup)
    }
  }

  costs = cost_table(field, _ => 0, player => field.byes_of(player))
  prove every lineup: Lineup {
    if is_complete(lineup, field.players) {
      lineup_cost(field, costs, lineup) == field.bye_count(lineup)
    }
  } by {
    seats_are_known(field, lineup)
    prove every board in lineup.boards { cost_of(costs, board) == 0 }
  }

  costs
}

// A board costs what it would with the better sides, which are chosen after the matching.
fn penalty_costs(field: Field) -> List<List<Int>> {
  proved require is_sound(field)
  claim result.size == field.entrants.size + 1
  claim every lineup: Lineup {
    if is_complete(lineup, field.players) {
      lineup_cost(field, result, lineup) <= field.penalty(lineup)
        and if has_best_sides(field, lineup) {
          lineup_cost(field, result, lineup) == field.penalty(lineup)
        }
    }
  }

  costs = cost_table(
    field,
    board => weights.board_penalty(field, weights.with_best_sides(field, board)),
    player => weights.bye_penalty(field, player),
  )
  prove every lineup: Lineup {
    if is_complete(lineup, field.players) {
      lineup_cost(field, costs, lineup) <= field.penalty(lineup)
        and if has_best_sides(field, lineup) {
          lineup_cost(field, costs, lineup) == field.penalty(lineup)
        }
    }
  } by {
    seats_are_known(field, lineup)
    prove every board in lineup.boards {
      cost_of(costs, board) == penalties.of_best_sides(field.forms(), board)
    }

    prove if lineup.bye is some(player) {
      cost_of(costs, Board { first: player, second: field.entrants.size })
        == penalties.of_bye(field.forms(), field.players, player)
    }

    prove total_cost(costs, lineup.boards)
      <= lineup.boards.sum(board => penalties.of_board(field.forms(), board))
    prove if has_best_sides(field, lineup) {
      total_cost(costs, lineup.boards)
        == lineup.boards.sum(board => penalties.of_board(field.forms(), board))
    }
  }

  costs
}

spec fn has_best_sides(field: Field, lineup: Lineup) -> Bool {
  every board in lineup.boards {
    penalties.of_board(field.forms(), board) == penalties.of_best_sides(field.forms(), board)
  }
}

inline fn cost_table(
  field: Field,
  of_board: fn(Board) -> Int,
  of_bye: fn(PlayerId) -> Int,
) -> List<List<Int>> {
  size = nobody(field) + 1
  List.filled_by(size, first => List.filled_by(size, second => {
    if first < nobody(field) and second < nobody(field) {
      of_board(Board { first, second })
    } else if first == second {
      0
    } else {
      of_bye(min(first, second))
    }
  }))
}

// Each table of costs only decides between lineups that are level on those before it.
fn best_lineup(field: Field, major: [List<Int>], minor: [List<Int>], last: [List<Int>]) -> Lineup {
  proved require is_sound(field)
    and major.size == field.entrants.size + 1
    and minor.size == major.size
  claim is_complete(result, field.players) and has_best_sides(field, result)
  claim every other: Lineup {
    if is_complete(other, field.players) {
      (
        lineup_cost(field, major, result),
        lineup_cost(field, minor, result),
        lineup_cost(field, last, result),
      )
        <= (
          lineup_cost(field, major, other),
          lineup_cost(field, minor, other),
          lineup_cost(field, last, other),
        )
    }
  }

  best = cheapest_lineup(field, break_ties(major, break_ties(minor, last)))
  prove every lineup: Lineup {
    if is_complete(lineup, field.players) { fits(as_matching(field, lineup), major.size) }
  } by {
    seats_are_known(field, lineup)
  }

  best
}

fn cheapest_lineup(field: Field, costs: [List<Int>]) -> Lineup {
  claim is_complete(result, field.players) and has_best_sides(field, result)
  claim every other: Lineup {
    if is_complete(other, field.players) {
      lineup_cost(field, costs, result) <= lineup_cost(field, costs, other)
    }
  }

  nodes = if field.players.size % 2 == 0 { field.players } else { field.players + [nobody(field)] }
  matched = matching.cheapest(nodes, costs)
  var lineup = Lineup { boards: [] }
  for board in matched {
    invariant has_best_sides(field, lineup)

    if board.second == nobody(field) {
      lineup.bye = board.first
    } else {
      lineup.boards.push(weights.with_best_sides(field, board))
    }
  }

  bye_cost = if lineup.bye is some(player) { costs[player][nobody(field)] } else { 0 }
  is_same_cost = matching.total(costs, lineup.boards) + bye_cost == matching.total(costs, matched)
  if not is_same_cost or not lineup.is_complete(field.players) {
    panic("seating spoiled the matching")
  }

  prove every other: Lineup {
    if is_complete(other, field.players) { is_perfect(as_matching(field, other), nodes) }
  } by {
    is_a_matching(field, other, nodes)
  }

  lineup
}

proof fn is_a_matching(field: Field, lineup: Lineup, nodes: [Size]) {
  require is_complete(lineup, field.players)
  require nodes
    == if field.players.size % 2 == 0 {
      field.players
    } else {
      field.players + [field.entrants.size]
    }

  claim is_perfect(as_matching(field, lineup), nodes)
}

proof fn seats_are_known(field: Field, lineup: Lineup) {
  require is_sound(field), is_complete(lineup, field.players)
  claim every board in lineup.boards {
    board.first < field.entrants.size and board.second < field.entrants.size
  }

  claim if lineup.bye is some(player) { player < field.entrants.size }
  claim lineup.boards.size <= field.entrants.size
}
