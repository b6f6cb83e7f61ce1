// Checks a tournament that was read from a file, which someone may have edited.
import unicode
import ./names
import ./tournament { Forfeit, Player, Round, Tournament }

// Says the first thing that's wrong with it, if anything is.
pub fn find(tournament: Tournament) -> Text? {
  if in_names(tournament.players) is some(problem) { return problem }
  if in_marks(tournament) is some(problem) { return problem }
  for number in 0..tournament.rounds.size {
    if in_round(tournament, number) is some(problem) { return "round {number + 1} {problem}" }
  }

  none
}

// This asks less than `names.checked`, since a saved file may hold names that only look alike.
fn in_names(players: [Player]) -> Text? {
  var keys = Set<Text>()
  for id, player in players {
    name = unicode.trim(player.name)
    if name.is_empty() or names.is_unprintable(name) or not keys.add(unicode.name_key(name)) {
      return "player {id} has a blank, unprintable or repeated name"
    }
  }

  none
}

fn in_marks(tournament: Tournament) -> Text? {
  for mark in tournament.marks {
    is_active = tournament.players.get(mark.player)?.is_active == true
    if not is_active or mark.round < tournament.rounds.size {
      return "player {mark.player} has an impossible mark for a round away"
    }
  }

  none
}

// Returns the end of a sentence about that round.
fn in_round(tournament: Tournament, number: Size) -> Text? {
  round = tournament.rounds[number]
  player_count = tournament.players.size
  seated = round.lineup.players()
  listed = seated + round.away
  if listed.any(id => id >= player_count) { return "seats an unknown player" }
  if Set.of(listed).size < listed.size { return "seats a player twice" }
  if round.outcomes.size != round.lineup.boards.size {
    return "doesn't have one outcome for each board"
  }

  has_scores = round.scores.size <= player_count and seated.all(id => id < round.scores.size)
  if not has_scores or round.scores.any(score => not 0 <= score <= 2 * number) {
    return "has a missing or impossible score"
  }

  if not round.earlier_forfeits.all(forfeit => is_possible(forfeit, tournament.rounds[..number])) {
    return "was paired from an impossible forfeit"
  }

  if round.proposal is some(proposal) and not proposal.is_complete(seated) {
    return "was proposed for other players"
  }

  none
}

fn is_possible(forfeit: Forfeit, earlier: [Round]) -> Bool {
  round = earlier.get(forfeit.round) else return false
  forfeit.board < round.outcomes.size and forfeit.outcome.is_forfeit
}
