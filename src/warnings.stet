// What the organizer should know about a draft before confirming it.
import ./draft { Draft }
import ./tournament { Tournament }

pub fn about(draft: Draft, tournament: Tournament) -> List<Text> {
  [rematch_warning(draft), bye_warning(draft, tournament), results_warning(tournament)].filter_map(
    warning => warning
  )
}

fn rematch_warning(draft: Draft) -> Text? {
  var numbers = List<Text>()
  for at, board in draft.lineup.boards {
    if draft.field.is_rematch(board) { numbers.push("{at + 1}") }
  }

  if numbers.is_empty() { return none }
  found = if numbers.size == 1 { "Rematch on board" } else { "Rematches on boards" }
  list = "{found} {numbers.join(", ")}."
  if not draft.needs_rematch() { return "{list} A pairing without one exists, so swap again." }

  extra = numbers.size - draft.field.rematches(draft.proposal)
  added = if extra > 0 { " Your swaps added {extra}." } else { "" }
  "No complete pairing without a rematch exists. {list}{added}"
}

fn bye_warning(draft: Draft, tournament: Tournament) -> Text? {
  player = try draft.lineup.bye
  field = draft.field
  byes = field.byes_of(player)
  if byes == 0 { return none }

  again = "{tournament.players[player].name} has had {byes.with_noun("bye", "byes")} already."
  if byes > field.earlier_byes(draft.proposal) {
    "{again} Someone with fewer can take this one, so swap again."
  } else if field.players.any(other => field.byes_of(other) < byes) {
    "{again} Giving this one to anyone with fewer would force a rematch."
  } else {
    "{again} Nobody has had fewer."
  }
}

fn results_warning(tournament: Tournament) -> Text? {
  var gaps = List<Text>()
  for at, round in tournament.rounds {
    if round.missing_results() > 0 { gaps.push("{round.missing_results()} in round {at + 1}") }
  }

  if gaps.is_empty() { return none }
  "Results are missing ({gaps.join(", ")}). Those games score nothing for now."
}
