// Shows that a result can only spoil a board that has one of its own two players.
part of later_rounds

spec fn differ_by_result(before: [Round], after: [Round], round: Size, board: Size) -> Bool {
  rules.have_same_boards(before, after)
    and round < after.size
    and board < after[round].lineup.boards.size
    and every number, was in before {
      every at, outcome in was.outcomes {
        (number == round and at == board) or after[number].outcomes[at] == outcome
      }
    }
}

proof fn others_are_spared(
  before: [Round],
  after: [Round],
  round: Size,
  board: Size,
  fault: Fault,
) {
  require differ_by_result(before, after, round, board)

  spec game = after[round].lineup.boards[board]
  claim if fault.is_new(before, after, round) {
    after[fault.round].lineup.boards[fault.board].seats(game.first)
      or after[fault.round].lineup.boards[fault.board].seats(game.second)
  }

  if fault.is_new(before, after, round) {
    other = after[fault.round].lineup.boards[fault.board]
    if not other.seats(game.first) and not other.seats(game.second) {
      same_over_rounds(before, after, round, board, fault.round, other.first)
      same_over_rounds(before, after, round, board, fault.round, other.second)
    }
  }
}

proof fn same_over_rounds(
  before: [Round],
  after: [Round],
  round: Size,
  board: Size,
  count: Size,
  player: PlayerId,
) {
  require differ_by_result(before, after, round, board) and count <= after.size
  require not after[round].lineup.boards[board].seats(player)
  claim scoring.appearances(before[..count], player) == scoring.appearances(after[..count], player)
  claim every other: PlayerId {
    rules.have_met(before[..count], player, other) == rules.have_met(after[..count], player, other)
  }

  if count > 0 {
    same_over_rounds(before, after, round, board, count - 1, player)
    same_over_boards(
      before[count - 1],
      after[count - 1],
      after[count - 1].lineup.boards.size,
      player,
    )
  }
}

proof fn same_over_boards(a: Round, b: Round, count: Size, player: PlayerId) {
  require a.lineup == b.lineup and a.outcomes.size == b.outcomes.size
  require every at, game in a.lineup.boards {
    if game.seats(player) { a.outcomes.get(at) == b.outcomes.get(at) }
  }

  claim scoring.appearances_in(a, count, player) == scoring.appearances_in(b, count, player)
  claim every other: PlayerId {
    rules.meet_in(a, count, player, other) == rules.meet_in(b, count, player, other)
  }

  if count > 0 { same_over_boards(a, b, count - 1, player) }
}
