// Works out what would come of swapping two players, for the explanations.
import ./field { Field }
import ./lineup { Board, Lineup, PlayerId }
import ./penalties
import ./weights

pub type Effect =
  // The player who was asked about would have a rematch on this board.
  | rematch(Board)
  // The player who made way for them would.
  | leaves_rematch(Board)
  | another_bye(PlayerId)
  | avoids_rematch
  | spares_bye(PlayerId)
  // The rules have nothing to say, and the round's penalty would go up by this much, or down. One
  // rematch may take the place of another.
  | penalty(change: Int, moves_rematch: Bool)

// Says what would come of giving `leaving`'s seat to `arriving`, and the other way round.
pub fn effect(field: Field, lineup: Lineup, leaving: PlayerId, arriving: PlayerId) -> Effect {
  claim is_true(result, field, lineup, lineup.swapped(leaving, arriving), leaving, arriving)

  // A rule is given against a swap exactly when the rules put that swap behind the round as it is,
  // and for a swap exactly when they put it ahead.
  claim (result is :rematch(_) | :leaves_rematch(_) | :another_bye(_))
    == is_ahead(field, lineup, lineup.swapped(leaving, arriving))
  claim (result is :avoids_rematch | :spares_bye(_))
    == is_ahead(field, lineup.swapped(leaving, arriving), lineup)

  // The organizer's own swap doesn't choose sides again, and never costs less than the figure.
  claim if result is :penalty(change, _) {
    field.penalty(lineup.swapped(leaving, arriving)) >= field.penalty(lineup) + change
  }

  swapped = lineup.swapped(leaving, arriving)
  (had, has) = (field.rematches(lineup), field.rematches(swapped))
  more_byes = field.earlier_byes(swapped) - field.earlier_byes(lineup)

  // As in pairing, only having no rematch at all comes before the byes.
  if (had == 0) == (has == 0) {
    if more_byes > 0 { return :another_bye(swapped.player_at(:bye)) }
    if more_byes < 0 { return :spares_bye(lineup.player_at(:bye)) }
  }

  if has < had { return :avoids_rematch }
  asked_about = rematch_of(field, swapped, arriving)
  left_over = rematch_of(field, swapped, leaving)
  if has > had {
    if asked_about is some(board) { return :rematch(board) }
    return :leaves_rematch(left_over else panic("a swap only changes its own players' boards"))
  }

  boards = swapped.boards.map(board => {
    if board.seats(leaving) or board.seats(arriving) {
      weights.with_best_sides(field, board)
    } else {
      board
    }
  })

  prove boards.sum(board => penalties.of_board(field.forms(), board))
    == swapped.boards.sum(board => least_penalty(field, board, leaving, arriving))
  prove swapped.boards.sum(board => least_penalty(field, board, leaving, arriving))
    <= swapped.boards.sum(board => penalties.of_board(field.forms(), board))

  change = weights.lineup_penalty(field, Lineup { ..swapped, boards })
    - weights.lineup_penalty(field, lineup)
  :penalty(change, asked_about is not none or left_over is not none)
}

fn rematch_of(field: Field, lineup: Lineup, player: PlayerId) -> Board? {
  claim if result is some(board) {
    lineup.boards.has(board) and is_rematch_for(field, board, player)
  } else {
    every board in lineup.boards { not is_rematch_for(field, board, player) }
  }

  lineup.boards.first_where(board => board.seats(player) and field.is_rematch(board))
}

spec fn is_rematch_for(field: Field, board: Board, player: PlayerId) -> Bool {
  (board.first == player or board.second == player) and field.has_met(board)
}

// Pairing would choose `lineup` over `other`, whatever their penalties.
spec fn is_ahead(field: Field, lineup: Lineup, other: Lineup) -> Bool {
  not field.is_as_fair(other, lineup)
    or (field.is_as_fair(lineup, other)
      and field.rematch_count(lineup) < field.rematch_count(other))
}

// A board that the swap changes may have its sides either way round.
spec fn least_penalty(field: Field, board: Board, a: PlayerId, b: PlayerId) -> Int {
  if board.first == a or board.first == b or board.second == a or board.second == b {
    penalties.of_best_sides(field.forms(), board)
  } else {
    penalties.of_board(field.forms(), board)
  }
}

pub spec fn is_true(
  effect: Effect,
  field: Field,
  before: Lineup,
  after: Lineup,
  leaving: PlayerId,
  arriving: PlayerId,
) -> Bool {
  match effect {
    :rematch(board) => field.rematch_count(after) > field.rematch_count(before)
      and after.boards.has(board)
      and is_rematch_for(field, board, arriving)
    :leaves_rematch(board) => field.rematch_count(after) > field.rematch_count(before)
      and after.boards.has(board)
      and is_rematch_for(field, board, leaving)
    :another_bye(player) => after.bye == player and field.bye_count(after) > field.bye_count(before)
    :avoids_rematch => field.rematch_count(after) < field.rematch_count(before)
    :spares_bye(player) => before.bye == player and field.bye_count(after) < field.bye_count(before)
    :penalty(change, moves_rematch) => field.rematch_count(after) == field.rematch_count(before)
      and moves_rematch == after.boards.any(board => {
        is_rematch_for(field, board, arriving) or is_rematch_for(field, board, leaving)
      })
      and field.bye_count(after) == field.bye_count(before)
      and field.penalty(before) + change
        == after.boards.sum(board => least_penalty(field, board, leaving, arriving))
          + field.penalty(Lineup { boards: [], bye: after.bye })
  }
}
