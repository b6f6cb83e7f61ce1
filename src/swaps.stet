// Works out what would come of swapping two players, for the explanations.
import ./field { Field }
import ./lineup { Board, Lineup, PlayerId }
import ./penalties
import ./side_limit
import ./weights

// A swap is judged with the better sides on the boards that it changes. `needs_sides` is true if
// only exchanging the two seats wouldn't have that effect.
pub type Effect =
  // The player who was asked about would have a rematch on this board.
  | rematch(Board)
  // The player who made way for them would.
  | leaves_rematch(Board)
  | another_bye(PlayerId)
  | avoids_rematch
  | spares_bye(PlayerId)
  // This many more players would be over the side limit, or fewer if it's negative.
  | over_limit(change: Int, needs_sides: Bool)
  // The rules have nothing to say, and the round's penalty would go up by this much, or down. One
  // rematch may take the place of another.
  | penalty(change: Int, moves_rematch: Bool, needs_sides: Bool)

// Says what would come of giving `leaving`'s seat to `arriving`, and the other way round.
pub fn effect(field: Field, lineup: Lineup, leaving: PlayerId, arriving: PlayerId) -> Effect {
  claim is_true(result, field, lineup, lineup.swapped(leaving, arriving), leaving, arriving)

  // A rule is given against a swap exactly when the rules put that swap behind the round as it is,
  // and for a swap exactly when they put it ahead.
  spec after = lineup.swapped(leaving, arriving)
  spec rank_now = rank(field, lineup, field.over_count(lineup))
  spec rank_after = rank(field, after, least_over(field, after.boards, leaving, arriving))
  claim is_against(result) == (rank_after > rank_now)
  claim is_in_favor(result) == (rank_after < rank_now)

  // The organizer's own swap doesn't choose sides again. It can only cost less than the figure by
  // putting more players over the side limit.
  claim if result is :penalty(change, _, _) {
    (field.over_count(after), field.penalty(after))
      >= (field.over_count(lineup), field.penalty(lineup) + change)
  }

  swapped = lineup.swapped(leaving, arriving)
  (had, has) = (field.count_rematches(lineup), field.count_rematches(swapped))
  more_byes = field.count_earlier_byes(swapped) - field.count_earlier_byes(lineup)

  over_now = side_limit.players_over(field, lineup).size
  more_over = swapped.boards.sum(board => {
    if board.seats(leaving) or board.seats(arriving) {
      side_limit.fewest_over(field, board)
    } else {
      side_limit.over_on(field, board)
    }
  }) - over_now

  needs_sides = side_limit.players_over(field, swapped).size != over_now + more_over

  prove more_over == least_over(field, swapped.boards, leaving, arriving) - field.over_count(lineup)

  // As in pairing, only having no rematch at all comes before the byes and the side limit.
  if (had == 0) == (has == 0) {
    if more_byes > 0 { return :another_bye(swapped.player_at(:bye)) }
    if more_byes < 0 { return :spares_bye(lineup.player_at(:bye)) }

    // A rematch that points the same way as the limit is still given as the reason.
    if more_over > 0 and has <= had { return :over_limit(more_over, needs_sides) }
    if more_over < 0 and has >= had { return :over_limit(more_over, needs_sides) }
  }

  if has < had { return :avoids_rematch }
  asked_about = rematch_of(field, swapped, arriving)
  left_over = rematch_of(field, swapped, leaving)
  if has > had {
    if asked_about is some(board) { return :rematch(board) }
    return :leaves_rematch(left_over else panic("a swap only changes its own players' boards"))
  }

  boards = swapped.boards.map(board => {
    if board.seats(leaving) or board.seats(arriving) {
      weights.with_best_sides(field, board)
    } else {
      board
    }
  })

  prove boards.sum(board => penalties.of_board(field.forms(), board))
    == swapped.boards.sum(board => least_penalty(field, board, leaving, arriving))
  proof better_sides_are_no_worse(field, swapped.boards, leaving, arriving)

  best = weights.lineup_penalty(field, Lineup { ..swapped, boards })
  :penalty(
    best - weights.lineup_penalty(field, lineup),
    asked_about is not none or left_over is not none,
    needs_sides or weights.lineup_penalty(field, swapped) != best,
  )
}

fn rematch_of(field: Field, lineup: Lineup, player: PlayerId) -> Board? {
  claim if result is some(board) {
    lineup.boards.has(board) and is_rematch_for(field, board, player)
  } else {
    every board in lineup.boards { not is_rematch_for(field, board, player) }
  }

  lineup.boards.first_where(board => board.seats(player) and field.is_rematch(board))
}

spec fn is_rematch_for(field: Field, board: Board, player: PlayerId) -> Bool {
  (board.first == player or board.second == player) and field.has_met(board)
}

// Pairing chooses the lineup with the lower rank, whatever their penalties. `over` is how many it
// puts over the side limit.
spec fn rank(field: Field, lineup: Lineup, over: Int) -> (Bool, Int, Int, Int) {
  (field.rematch_count(lineup) > 0, field.bye_count(lineup), over, field.rematch_count(lineup))
}

spec fn is_against(effect: Effect) -> Bool {
  if effect is :over_limit(change, _) { return change > 0 }
  effect is :rematch(_) | :leaves_rematch(_) | :another_bye(_)
}

spec fn is_in_favor(effect: Effect) -> Bool {
  if effect is :over_limit(change, _) { return change < 0 }
  effect is :avoids_rematch | :spares_bye(_)
}

// A board that the swap changes may have its sides either way round.
spec fn is_changed(board: Board, a: PlayerId, b: PlayerId) -> Bool {
  board.first == a or board.first == b or board.second == a or board.second == b
}

spec fn least_over(field: Field, boards: [Board], a: PlayerId, b: PlayerId) -> Int {
  boards.sum(board => {
    if is_changed(board, a, b) { field.fewest_over(board) } else { field.over_on(board) }
  })
}

spec fn least_penalty(field: Field, board: Board, a: PlayerId, b: PlayerId) -> Int {
  if is_changed(board, a, b) {
    field.best_penalty(board)
  } else {
    penalties.of_board(field.forms(), board)
  }
}

proof fn better_sides_are_no_worse(field: Field, boards: [Board], a: PlayerId, b: PlayerId) {
  claim (least_over(field, boards, a, b), boards.sum(board => least_penalty(field, board, a, b)))
    <= (
      boards.sum(board => field.over_on(board)),
      boards.sum(board => penalties.of_board(field.forms(), board)),
    )

  if boards.size > 0 {
    better_sides_are_no_worse(field, boards[..boards.size - 1], a, b)
  }
}

pub spec fn is_true(
  effect: Effect,
  field: Field,
  before: Lineup,
  after: Lineup,
  leaving: PlayerId,
  arriving: PlayerId,
) -> Bool {
  match effect {
    :rematch(board) => field.rematch_count(after) > field.rematch_count(before)
      and after.boards.has(board)
      and is_rematch_for(field, board, arriving)
    :leaves_rematch(board) => field.rematch_count(after) > field.rematch_count(before)
      and after.boards.has(board)
      and is_rematch_for(field, board, leaving)
    :another_bye(player) => after.bye == player and field.bye_count(after) > field.bye_count(before)
    :avoids_rematch => field.rematch_count(after) < field.rematch_count(before)
    :spares_bye(player) => before.bye == player and field.bye_count(after) < field.bye_count(before)
    :over_limit(change, needs_sides) => change != 0
      and needs_sides == (field.over_count(after) != field.over_count(before) + change)
      and field.over_count(before) + change == least_over(field, after.boards, leaving, arriving)
    :penalty(change, moves_rematch, needs_sides) => field.rematch_count(after)
        == field.rematch_count(before)
      and needs_sides
        == (field.over_count(after) != field.over_count(before)
          or field.penalty(after) != field.penalty(before) + change)
      and least_over(field, after.boards, leaving, arriving) == field.over_count(before)
      and moves_rematch == after.boards.any(board => {
        is_rematch_for(field, board, arriving) or is_rematch_for(field, board, leaving)
      })
      and field.bye_count(after) == field.bye_count(before)
      and field.penalty(before) + change
        == after.boards.sum(board => least_penalty(field, board, leaving, arriving))
          + field.penalty(Lineup { boards: [], bye: after.bye })
  }
}
