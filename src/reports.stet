// Puts into words what came of a change: the result that it entered, or why it wasn't saved.
import io
import ./lineup { Board }
import ./losses { Losses }
import ./storage { Damaged }
import ./tournament { Outcome, Player }

// Why a change wasn't saved.
pub data Unsaved {
  reason: Text,
  // A line for each result that the desk had, and lost to a file that was changed elsewhere.
  lost: List<Text> = [],
}

pub fn disk_failure(problem: io.Error) -> Unsaved {
  Unsaved { reason: "{problem}. Put that right, and then enter it again." }
}

pub fn damaged_file(damaged: Damaged) -> Unsaved {
  Unsaved { reason: "The file no longer holds a tournament: {damaged.reason}." }
}

// `players` are those that the desk had, since the file may name them differently.
pub fn changed_file(players: [Player], losses: Losses) -> Unsaved {
  var reason =
    "The file had changed since this desk last saved it. The desk now shows what's in it."
  if losses.has_rounds_or_players {
    reason.add(" Rounds or players that the desk had are gone from it, so check what's selected.")
  }

  lost = losses.results.map(gone => {
    "Round {gone.round + 1}: {result_on(players, gone.board, gone.outcome)}."
  })

  Unsaved { reason, lost }
}

pub fn result_on(players: [Player], board: Board, outcome: Outcome?) -> Text {
  (first, second) = (players[board.first].name[..], players[board.second].name[..])
  match outcome {
    :first_won => "{first} beat {second}"
    :second_won => "{second} beat {first}"
    :draw => "{first} drew with {second}"
    :first_by_forfeit => "{first} beat {second} by forfeit"
    :second_by_forfeit => "{second} beat {first} by forfeit"
    :both_absent => "{first} and {second} were both absent"
    none => "no result for {first} and {second}"
  }
}
