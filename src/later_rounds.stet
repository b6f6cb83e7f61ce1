// Works out what a changed result does to the rounds that were confirmed after it. A forfeit is no
// meeting and no side, so one that comes or goes can spoil a board that was sound.
part proofs/later_rounds

import ./history { History }
import ./lineup { Board, PlayerId, Side }
import ./penalties
import ./rules
import ./scoring
import ./side_limit
import ./tournament { Round }

pub type Flaw = rematch | over_limit(Side)

// What's wrong with a board that has no result yet. `round` and `board` are counted from 0.
pub data Fault { round: Size, board: Size, flaw: Flaw }

// A later round has the fault now, and didn't before a result in `round` changed.
pub spec fn Fault.is_new(self, before: [Round], after: [Round], round: Size) -> Bool {
  @round > round and @is_in(after) and not @is_in(before)
}

spec fn Fault.is_in(self, rounds: [Round]) -> Bool {
  round = rounds.get(@round) else return false
  board = round.lineup.boards.get(@board) else return false
  outcome = round.outcomes.get(@board) else return false
  outcome is none and match @flaw {
    :rematch => rules.have_met(rounds[..@round], board.first, board.second)
    :over_limit(side) =>
      penalties.is_over(penalties.form_in(rounds[..@round], board.player(side), 0), side)
  }
}

// The faults that the rounds after `round` have gained, in order, now that the result on one of its
// boards has changed.
pub fn new_faults(before: [Round], after: [Round], round: Size, board: Size) -> List<Fault> {
  proved require differ_by_result(before, after, round, board)
  claim every fault: Fault { result.has(fault) == fault.is_new(before, after, round) } by {
    others_are_spared(before, after, round, board, fault)
  }

  possible_faults(after, round, after[round].lineup.boards[board])
    .filter(fault => has_fault(after, fault) and not has_fault(before, fault))
}

// All that could be wrong with the later boards of this game's players. Its result changes nobody
// else's opponents or sides.
fn possible_faults(rounds: [Round], round: Size, game: Board) -> List<Fault> {
  claim every fault: Fault { result.has(fault) == fault.follows(rounds, round, game) }

  var faults = List<Fault>()
  for later in round + 1..rounds.size {
    for at, board in rounds[later].lineup.boards {
      invariant every fault: Fault {
        faults.has(fault)
          == (fault.follows(rounds, round, game) and (fault.round, fault.board) < (later, at))
      }

      if not board.seats(game.first) and not board.seats(game.second) { continue }
      faults.push(Fault { round: later, board: at, flaw: :rematch })
      faults.push(Fault { round: later, board: at, flaw: :over_limit(:first) })
      faults.push(Fault { round: later, board: at, flaw: :over_limit(:second) })
    }
  }

  faults
}

spec fn Fault.follows(self, rounds: [Round], round: Size, game: Board) -> Bool {
  later = rounds.get(@round) else return false
  board = later.lineup.boards.get(@board) else return false
  @round > round and (board.seats(game.first) or board.seats(game.second))
}

fn has_fault(rounds: [Round], fault: Fault) -> Bool {
  claim result == fault.is_in(rounds)

  round = rounds[fault.round]
  if round.outcomes[fault.board] is not none { return false }
  board = round.lineup.boards[fault.board]
  earlier = rounds[..fault.round]
  match fault.flaw {
    :rematch => History.of(board.first, earlier).games.any(game => game.opponent == board.second)
    :over_limit(side) => side_limit.goes_over(History.of(board.player(side), earlier), side)
  }
}
