// Works out what the desk loses when it takes up a file that was changed elsewhere.
import ./lineup { Board, PlayerId }
import ./tournament { Outcome, Player, Round, Tournament }

// `round` is counted from 0. The players are those of the tournament that had the result.
pub data LostResult { round: Size, board: Board, outcome: Outcome }

pub data Losses {
  results: List<LostResult>,
  // True if the file lacks a player or a round's pairing, as an older copy of it does.
  has_rounds_or_players: Bool,
}

// What `had` has and `found` doesn't.
pub fn between(had: Tournament, found: Tournament) -> Losses {
  Losses { results: lost_results(had, found), has_rounds_or_players: not carries_on(had, found) }
}

fn carries_on(had: Tournament, found: Tournament) -> Bool {
  kept = found.rounds.first_items(had.rounds.size)
  found.players.size >= had.players.size
    and kept.map(round => round.lineup) == had.rounds.map(round => round.lineup)
}

// These are in order of round and board. A result is kept if that round still has it, for the same
// players on the same sides, on any board.
fn lost_results(had: Tournament, found: Tournament) -> List<LostResult> {
  identities = identify(had.players, found.players)
  var lost = List<LostResult>()
  for number, round in had.rounds {
    kept = if found.rounds.get(number) is some(other) { outcomes_by_board(other) } else { Map() }
    for at, board in round.lineup.boards {
      outcome = round.outcomes[at] else continue
      if same_game(board, identities) is some(game) and kept.get(game) == outcome { continue }
      lost.push(LostResult { round: number, board, outcome })
    }
  }

  lost
}

fn outcomes_by_board(round: Round) -> Map<Board, Outcome> {
  var outcomes = Map<Board, Outcome>()
  for at, board in round.lineup.boards {
    if round.outcomes[at] is some(outcome) { outcomes[board] = outcome }
  }

  outcomes
}

// Who one of the desk's players is in the file.
data Identity { id: PlayerId, is_renamed: Bool }

// An id alone isn't enough, since two copies of a file can give the same one to different people.
// It only counts where a name has gone and a new one is in its place.
fn identify(had: [Player], found: [Player]) -> List<Identity?> {
  old_names = Set.of(had.map(player => player.name))
  var ids = Map<Text, PlayerId>()
  for id, player in found { ids[player.name] = id }

  List.filled_by(had.size, id => {
    if ids.get(had[id].name) is some(namesake) {
      return Identity { id: namesake, is_renamed: false }
    }

    if old_names.has((try found.get(id)).name) { return none }
    Identity { id, is_renamed: true }
  })
}

// Two new names are likelier to be two other people, so that isn't taken for the same game.
fn same_game(board: Board, identities: [Identity?]) -> Board? {
  (first, second) = (try identities[board.first], try identities[board.second])
  if first.is_renamed and second.is_renamed { return none }
  Board { first: first.id, second: second.id }
}
