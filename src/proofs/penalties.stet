// Shows that, apart from the score, a player's form depends on no result but a forfeit.
part of penalties

pub proof fn only_forfeits_matter(a: [Round], b: [Round]) {
  require rules.have_same_forfeits(a, b)
  claim every player: PlayerId, score: Int {
    form_in(a, player, score) == form_in(b, player, score)
  } by {
    same_over_rounds(a, b, a.size, player)
  }
}

spec fn are_alike(a: [Appearance], b: [Appearance]) -> Bool {
  a.map(game => game.side) == b.map(game => game.side)
    and a.map(game => game.opponent) == b.map(game => game.opponent)
}

proof fn same_over_rounds(a: [Round], b: [Round], count: Int, player: PlayerId) {
  require rules.have_same_forfeits(a, b) and 0 <= count <= a.size
  claim are_alike(scoring.appearances(a[..count], player), scoring.appearances(b[..count], player))
  claim scoring.forfeit_wins(a[..count], player) == scoring.forfeit_wins(b[..count], player)

  if count > 0 {
    same_over_rounds(a, b, count - 1, player)
    same_over_boards(a, b, count - 1, a[count - 1].lineup.boards.size, player)
  }
}

proof fn same_over_boards(a: [Round], b: [Round], round: Size, count: Size, player: PlayerId) {
  require rules.have_same_forfeits(a, b) and round < a.size
  claim are_alike(
    scoring.appearances_in(a[round], count, player),
    scoring.appearances_in(b[round], count, player),
  )
  claim scoring.forfeit_wins_in(a[round], count, player)
    == scoring.forfeit_wins_in(b[round], count, player)

  if count > 0 {
    same_over_boards(a, b, round, count - 1, player)
    same_on_board(a, b, Forfeit { round, board: count - 1, outcome: :first_by_forfeit })
    same_on_board(a, b, Forfeit { round, board: count - 1, outcome: :second_by_forfeit })
    same_on_board(a, b, Forfeit { round, board: count - 1, outcome: :both_absent })
  }
}

proof fn same_on_board(a: [Round], b: [Round], forfeit: Forfeit) {
  require rules.have_same_forfeits(a, b)
  claim rules.has_forfeit(a, forfeit) == rules.has_forfeit(b, forfeit)
}
