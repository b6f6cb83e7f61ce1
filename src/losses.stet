// Works out which results the desk loses when it takes up a file that was changed elsewhere.
import ./lineup { Board, PlayerId }
import ./tournament { Outcome, Player, Round, Tournament }

// `round` is counted from 0. The players are those of the tournament that had the result.
pub data Loss { round: Size, board: Board, outcome: Outcome }

// The results that `had` has and `found` doesn't, in order of round and board. A result is kept if
// that round still has it, for the same players on the same sides, on any board.
pub fn between(had: Tournament, found: Tournament) -> List<Loss> {
  identities = identify(had.players, found.players)
  var lost = List<Loss>()
  for number, round in had.rounds {
    kept = if found.rounds.get(number) is some(other) { outcomes_by_board(other) } else { Map() }
    for at, board in round.lineup.boards {
      outcome = round.outcomes[at] else continue
      if same_game(board, identities) is some(game) and kept.get(game) == outcome { continue }
      lost.push(Loss { round: number, board, outcome })
    }
  }

  lost
}

fn outcomes_by_board(round: Round) -> Map<Board, Outcome> {
  var outcomes = Map<Board, Outcome>()
  for at, board in round.lineup.boards {
    if round.outcomes[at] is some(outcome) { outcomes[board] = outcome }
  }

  outcomes
}

// Who one of the desk's players is in the file.
data Identity { id: PlayerId, is_renamed: Bool }

// An id alone isn't enough, since two copies of a file can give the same one to different people.
// It only counts where a name has gone and a new one is in its place.
fn identify(had: [Player], found: [Player]) -> List<Identity?> {
  old_names = Set.of(had.map(player => player.name))
  var ids = Map<Text, PlayerId>()
  for id, player in found { ids[player.name] = id }

  List.filled_by(had.size, id => {
    if ids.get(had[id].name) is some(namesake) {
      return Identity { id: namesake, is_renamed: false }
    }

    if old_names.has((try found.get(id)).name) { return none }
    Identity { id, is_renamed: true }
  })
}

// Two new names are likelier to be two other people, so that isn't taken for the same game.
fn same_game(board: Board, identities: [Identity?]) -> Board? {
  (first, second) = (try identities[board.first], try identities[board.second])
  if first.is_renamed and second.is_renamed { return none }
  Board { first: first.id, second: second.id }
}
