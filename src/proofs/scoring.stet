// Shows that a score is the sum of its awards, so that one result only moves it by one award.
part of scoring

pub proof fn one_result_changes(
  before: [Round],
  after: [Round],
  number: Size,
  at: Size,
  player: PlayerId,
) {
  require number < before.size and after.size == before.size
  require after == before.with_item_at(number, after[number])
  require after[number].lineup == before[number].lineup
  require after[number].away == before[number].away
  require at < before[number].outcomes.size and at < after[number].outcomes.size
  require after[number].outcomes
    == before[number].outcomes.with_item_at(at, after[number].outcomes[at])
  claim score_of(after, player) - award(after[number], at, player)
    == score_of(before, player) - award(before[number], at, player)

  score_by_rounds(before, player)
  score_by_rounds(after, player)
  prove rules.byes_of(after, player) == rules.byes_of(before, player)
  prove rounds_away(after, player) == rounds_away(before, player)
  boards = range_list(0, before[number].lineup.boards.size)
  if at < boards.size {
    sum_differs_at(
      boards,
      at,
      i => award(before[number], i, player),
      i => award(after[number], i, player),
    )
  }
}

spec fn awards_in(round: Round, count: Int, player: PlayerId) -> Int {
  range_list(0, count).sum(at => award(round, at, player))
}

proof fn score_by_rounds(rounds: [Round], player: PlayerId) {
  claim appearances(rounds, player).sum(game => game.half_points else 0)
      + 2 * forfeit_wins(rounds, player)
    == rounds.sum(round => awards_in(round, round.lineup.boards.size, player))

  if rounds.last() is some(last) {
    score_by_rounds(rounds[..rounds.size - 1], player)
    score_by_boards(last, last.lineup.boards.size, player)
  }
}

proof fn score_by_boards(round: Round, count: Size, player: PlayerId) {
  claim appearances_in(round, count, player).sum(game => game.half_points else 0)
      + 2 * forfeit_wins_in(round, count, player)
    == awards_in(round, count, player)
}
