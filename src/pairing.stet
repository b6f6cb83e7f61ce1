// Pairs a round, by a weighted matching of the whole field. In an odd field, the bye is a game
// against an extra player, "nobody", so that it's chosen along with the boards.
import ./field { Field }
import ./lineup { Board, Lineup, PlayerId }
import ./matching { break_ties, cost_of, fits, is_perfect, total_cost }
import ./penalties
import ./rules { is_complete }
import ./side_limit
import ./weights

// The things that a lineup should have less of.
type Measure = rematches | earlier_byes | over_limit | penalty

// Avoiding every rematch comes first, then sharing out the byes, and then the side limit. But once
// some rematch is certain, it's no longer a reason to give anyone an extra bye, or to put them over
// the limit.
pub fn propose(field: Field) -> Lineup {
  require field.players.size <= field.entrants.size
  require field.players.all(id => id < field.entrants.size)
  claim is_complete(result, field.players)
  claim every other: Lineup {
    if is_complete(other, field.players) { field.is_as_fair(result, other) }
  }

  claim every other: Lineup {
    if is_complete(other, field.players) and field.is_as_fair(other, result) {
      field.is_as_good(result, other)
    }
  }

  rematches = costs_by(field, :rematches)
  byes = costs_by(field, :earlier_byes)
  over_limit = costs_by(field, :over_limit)
  charges = costs_by(field, :penalty)
  prove every lineup: Lineup { costs_are_a_floor(field, lineup) } by {
    best_sides_are_best(field, lineup)
  }

  best = best_lineup(field, rematches, byes, over_limit, charges)
  if field.count_rematches(best) == 0 { return best }
  best_lineup(field, byes, over_limit, rematches, charges)
}

fn nobody(field: Field) -> PlayerId { field.entrants.size }

spec fn is_sound(field: Field) -> Bool {
  field.players.size <= field.entrants.size
    and every id in field.players { id < field.entrants.size }
}

// The lineup's boards, with one more for the bye.
spec fn as_matching(field: Field, lineup: Lineup) -> [Board] {
  player = lineup.bye else return lineup.boards
  lineup.boards + [Board { first: player, second: field.entrants.size }]
}

spec fn lineup_cost(field: Field, costs: [List<Int>], lineup: Lineup) -> Int {
  total_cost(costs, as_matching(field, lineup))
}

// The table that makes a matching cost what its lineup comes to by one measure. A board costs what
// it would with the better sides, which are chosen after the matching.
fn costs_by(field: Field, measure: Measure) -> List<List<Int>> {
  proved require is_sound(field)
  claim result.size == field.entrants.size + 1
  claim every lineup: Lineup {
    if is_complete(lineup, field.players) {
      lineup_cost(field, result, lineup) == measure.of_lineup(field, lineup)
    }
  } by {
    seats_are_known(field, lineup)
    costs_add_up(field, measure, result, lineup)
  }

  cost_table(
    field,
    board => board_cost(field, measure, board),
    player => bye_cost(field, measure, player),
  )
}

fn board_cost(field: Field, measure: Measure, board: Board) -> Int {
  claim result == measure.of_board(field, board)

  match measure {
    :rematches => Int(field.is_rematch(board))
    :earlier_byes => 0
    :over_limit => side_limit.fewest_over(field, board)
    :penalty => weights.board_penalty(field, weights.with_best_sides(field, board))
  }
}

fn bye_cost(field: Field, measure: Measure, player: PlayerId) -> Int {
  claim result == measure.of_lineup(field, Lineup { boards: [], bye: player })

  match measure {
    :rematches | :over_limit => 0
    :earlier_byes => field.count_byes(player)
    :penalty => weights.bye_penalty(field, player)
  }
}

spec fn Measure.of_board(self, field: Field, board: Board) -> Int {
  match self {
    :rematches => Int(field.has_met(board))
    :earlier_byes => 0
    :over_limit => field.fewest_over(board)
    :penalty => field.best_penalty(board)
  }
}

spec fn Measure.of_lineup(self, field: Field, lineup: Lineup) -> Int {
  match self {
    :rematches => field.rematch_count(lineup)
    :earlier_byes => field.bye_count(lineup)
    :over_limit => fewest_over(field, lineup.boards)
    :penalty => best_penalty(field, lineup)
  }
}

spec fn fewest_over(field: Field, boards: [Board]) -> Int {
  boards.sum(board => field.fewest_over(board))
}

spec fn best_penalty(field: Field, lineup: Lineup) -> Int {
  lineup.boards.sum(board => field.best_penalty(board))
    + field.penalty(Lineup { boards: [], bye: lineup.bye })
}

spec fn has_best_sides(field: Field, lineup: Lineup) -> Bool {
  every board in lineup.boards {
    field.over_on(board) == field.fewest_over(board)
      and penalties.of_board(field.forms(), board) == field.best_penalty(board)
  }
}

inline fn cost_table(
  field: Field,
  of_board: fn(Board) -> Int,
  of_bye: fn(PlayerId) -> Int,
) -> List<List<Int>> {
  size = nobody(field) + 1
  List.filled_by(size, first => List.filled_by(size, second => {
    if first < nobody(field) and second < nobody(field) {
      of_board(Board { first, second })
    } else if first == second {
      0
    } else {
      of_bye(min(first, second))
    }
  }))
}

// Each table of costs only decides between lineups that are level on those before it.
fn best_lineup(
  field: Field,
  primary: [List<Int>],
  secondary: [List<Int>],
  tertiary: [List<Int>],
  final: [List<Int>],
) -> Lineup {
  proved require is_sound(field)
    and primary.size == field.entrants.size + 1
    and secondary.size == primary.size
    and tertiary.size == primary.size
  claim is_complete(result, field.players) and has_best_sides(field, result)
  claim every other: Lineup {
    if is_complete(other, field.players) {
      (
        lineup_cost(field, primary, result),
        lineup_cost(field, secondary, result),
        lineup_cost(field, tertiary, result),
        lineup_cost(field, final, result),
      )
        <= (
          lineup_cost(field, primary, other),
          lineup_cost(field, secondary, other),
          lineup_cost(field, tertiary, other),
          lineup_cost(field, final, other),
        )
    }
  }

  best =
    cheapest_lineup(field, break_ties(primary, break_ties(secondary, break_ties(tertiary, final))))
  prove every lineup: Lineup {
    if is_complete(lineup, field.players) { fits(as_matching(field, lineup), primary.size) }
  } by {
    seats_are_known(field, lineup)
  }

  best
}

fn cheapest_lineup(field: Field, costs: [List<Int>]) -> Lineup {
  claim is_complete(result, field.players) and has_best_sides(field, result)
  claim every other: Lineup {
    if is_complete(other, field.players) {
      lineup_cost(field, costs, result) <= lineup_cost(field, costs, other)
    }
  }

  nodes = if field.players.size % 2 == 0 { field.players } else { field.players + [nobody(field)] }
  matched = matching.cheapest(nodes, costs)
  var lineup = Lineup { boards: [] }
  for board in matched {
    invariant has_best_sides(field, lineup)

    if board.second == nobody(field) {
      lineup.bye = board.first
    } else {
      lineup.boards.push(weights.with_best_sides(field, board))
    }
  }

  for_bye = if lineup.bye is some(player) { costs[player][nobody(field)] } else { 0 }
  is_same_cost = matching.total(costs, lineup.boards) + for_bye == matching.total(costs, matched)
  if not is_same_cost or not lineup.is_complete(field.players) {
    panic("seating spoiled the matching")
  }

  prove every other: Lineup {
    if is_complete(other, field.players) { is_perfect(as_matching(field, other), nodes) }
  } by {
    is_a_matching(field, other, nodes)
  }

  lineup
}

proof fn costs_add_up(field: Field, measure: Measure, costs: [List<Int>], lineup: Lineup) {
  require every board in lineup.boards { cost_of(costs, board) == measure.of_board(field, board) }
  require if lineup.bye is some(player) {
    cost_of(costs, Board { first: player, second: field.entrants.size })
      == measure.of_lineup(field, Lineup { boards: [], bye: player })
  }

  claim lineup_cost(field, costs, lineup) == measure.of_lineup(field, lineup) by { cases measure }
}

proof fn is_a_matching(field: Field, lineup: Lineup, nodes: [Size]) {
  require is_complete(lineup, field.players)
  require nodes
    == if field.players.size % 2 == 0 {
      field.players
    } else {
      field.players + [field.entrants.size]
    }

  claim is_perfect(as_matching(field, lineup), nodes)
}

proof fn seats_are_known(field: Field, lineup: Lineup) {
  require is_sound(field), is_complete(lineup, field.players)
  claim every board in lineup.boards {
    board.first < field.entrants.size and board.second < field.entrants.size
  }

  claim if lineup.bye is some(player) { player < field.entrants.size }
  claim lineup.boards.size <= field.entrants.size
}

// Other sides can only lower a lineup's penalty by putting more players over the side limit.
spec fn costs_are_a_floor(field: Field, lineup: Lineup) -> Bool {
  least = (fewest_over(field, lineup.boards), best_penalty(field, lineup))
  actual = (field.over_count(lineup), field.penalty(lineup))
  least <= actual and if has_best_sides(field, lineup) { least == actual }
}

proof fn best_sides_are_best(field: Field, lineup: Lineup) {
  claim costs_are_a_floor(field, lineup)

  decreases lineup.boards.size

  if lineup.boards.size > 0 {
    best_sides_are_best(field, Lineup { ..lineup, boards: lineup.boards[..lineup.boards.size - 1] })
  }
}
