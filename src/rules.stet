// The spec's rules on pairing, stated over the confirmed rounds. Only claims use these, and they
// share no code with the pairing that they judge.
import ./lineup { Board, Lineup, PlayerId }
import ./tournament { Forfeit, Mark, Outcome, Round, Tournament }

pub spec fn seated(lineup: Lineup) -> [PlayerId] {
  games = lineup.boards.map(board => board.first) + lineup.boards.map(board => board.second)
  if lineup.bye is some(player) { games + [player] } else { games }
}

// The lineup has each of the players once, and nobody else.
pub spec fn is_complete(lineup: Lineup, players: [PlayerId]) -> Bool {
  is_permutation(seated(lineup), players)
}

pub spec fn is_active(tournament: Tournament, id: PlayerId) -> Bool {
  id < tournament.players.size and tournament.players[id].is_active
}

// The player has asked to be away for the next round.
pub spec fn is_marked(tournament: Tournament, id: PlayerId) -> Bool {
  tournament.marks.has(Mark { player: id, round: tournament.rounds.size })
}

// Lists once each active player who isn't marked, and nobody else.
pub spec fn are_to_be_paired(ids: [PlayerId], tournament: Tournament) -> Bool {
  every id: PlayerId {
    ids.count_of(id) == Int(is_active(tournament, id) and not is_marked(tournament, id))
  }
}

// Lists once each active player who is marked, and nobody else.
pub spec fn are_away(ids: [PlayerId], tournament: Tournament) -> Bool {
  every id: PlayerId {
    ids.count_of(id) == Int(is_active(tournament, id) and is_marked(tournament, id))
  }
}

pub spec fn joins(board: Board, a: PlayerId, b: PlayerId) -> Bool {
  (board.first == a and board.second == b) or (board.first == b and board.second == a)
}

pub spec fn is_forfeit(outcome: Outcome?) -> Bool {
  outcome is some(:first_by_forfeit | :second_by_forfeit | :both_absent)
}

pub spec fn has_forfeit(rounds: [Round], forfeit: Forfeit) -> Bool {
  round = rounds.get(forfeit.round) else return false
  outcome = round.outcomes.get(forfeit.board) else return false
  is_forfeit(outcome) and outcome == forfeit.outcome
}

pub spec fn have_same_boards(a: [Round], b: [Round]) -> Bool {
  a.size == b.size and every at, round in a {
    round.lineup == b[at].lineup and round.outcomes.size == b[at].outcomes.size
  }
}

// `earlier` could be how the rounds before this one stood when it was paired. They have the same
// boards, and just the forfeits that it has kept.
pub spec fn was_paired_from(rounds: [Round], number: Size, earlier: [Round]) -> Bool {
  number < rounds.size and have_same_boards(rounds[..number], earlier) and every forfeit: Forfeit {
    rounds[number].earlier_forfeits.has(forfeit) == has_forfeit(earlier, forfeit)
  }
}

pub spec fn have_same_forfeits(a: [Round], b: [Round]) -> Bool {
  have_same_boards(a, b)
    and every forfeit: Forfeit { has_forfeit(a, forfeit) == has_forfeit(b, forfeit) }
}

// The two share one of the round's first `count` boards, and its game isn't forfeited.
pub spec fn meet_in(round: Round, count: Int, a: PlayerId, b: PlayerId) -> Bool {
  range_list(0, count).any(at => meet_at(round, at, a, b))
}

pub spec fn meet_at(round: Round, at: Int, a: PlayerId, b: PlayerId) -> Bool {
  board = round.lineup.boards.get(at) else return false
  outcome = round.outcomes.get(at) else return false
  joins(board, a, b) and not is_forfeit(outcome)
}

pub spec fn have_met(rounds: [Round], a: PlayerId, b: PlayerId) -> Bool {
  rounds.any(round => meet_in(round, round.lineup.boards.size, a, b))
}

pub spec fn has_rematch(rounds: [Round], lineup: Lineup) -> Bool {
  lineup.boards.any(board => have_met(rounds, board.first, board.second))
}

pub spec fn is_rematch_forced(rounds: [Round], players: [PlayerId]) -> Bool {
  every lineup: Lineup {
    if is_complete(lineup, players) { has_rematch(rounds, lineup) }
  }
}

pub spec fn rematch_count(rounds: [Round], lineup: Lineup) -> Int {
  lineup.boards.count(board => have_met(rounds, board.first, board.second))
}

pub spec fn byes_of(rounds: [Round], player: PlayerId) -> Int {
  rounds.count(round => round.lineup.bye == player)
}

pub spec fn bye_count(rounds: [Round], lineup: Lineup) -> Int {
  if lineup.bye is some(player) { byes_of(rounds, player) } else { 0 }
}

// The lineup has no rematch if any complete one has none. And no complete one gives the bye to
// someone who has had fewer, unless it has a rematch where this has none.
pub spec fn is_fair(rounds: [Round], players: [PlayerId], lineup: Lineup) -> Bool {
  every other: Lineup {
    if is_complete(other, players) { is_as_fair(rounds, lineup, other) }
  }
}

pub spec fn is_as_fair(rounds: [Round], lineup: Lineup, other: Lineup) -> Bool {
  if has_rematch(rounds, lineup) != has_rematch(rounds, other) { return has_rematch(rounds, other) }
  bye_count(rounds, lineup) <= bye_count(rounds, other)
}
