// Works out what a changed result does to the rounds that were confirmed after it. A forfeit is no
// meeting and no side, so one that comes or goes can spoil a board that was sound.
import ./field { Entrant }
import ./history { History }
import ./lineup { Side }
import ./side_limit
import ./tournament { Round }

pub type Flaw = rematch | over_limit(Side)

// What's wrong with a board that has no result yet. `round` and `board` are counted from 0.
pub data Fault { round: Size, board: Size, flaw: Flaw }

// The faults that the rounds after `round` have gained, in order, now that the result on one of its
// boards has changed.
pub fn new_faults(before: [Round], after: [Round], round: Size, board: Size) -> List<Fault> {
  game = after[round].lineup.boards[board]
  var faults = List<Fault>()
  for later in round + 1..after.size {
    for at, other in after[later].lineup.boards {
      // Nobody else's games have changed.
      if not other.seats(game.first) and not other.seats(game.second) { continue }
      for flaw in [Flaw.rematch, :over_limit(:first), :over_limit(:second)] {
        fault = Fault { round: later, board: at, flaw }
        if has_fault(after, fault) and not has_fault(before, fault) { faults.push(fault) }
      }
    }
  }

  faults
}

fn has_fault(rounds: [Round], fault: Fault) -> Bool {
  round = rounds[fault.round]
  if round.outcomes[fault.board] is not none { return false }
  board = round.lineup.boards[fault.board]
  earlier = rounds[..fault.round]
  match fault.flaw {
    :rematch => History.of(board.first, earlier).games.any(game => game.opponent == board.second)
    :over_limit(side) => {
      history = History.of(board.player(side), earlier)
      side_limit.goes_over(Entrant { history, score: history.score() }, side)
    }
  }
}
