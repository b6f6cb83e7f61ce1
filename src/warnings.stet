// What the organizer should know about a draft before confirming it.
import ./draft { Draft }
import ./rules
import ./side_limit
import ./tournament { Tournament }

const announcement = "No complete pairing without a rematch exists."

spec fn is_announcement(warning: Text?) -> Bool {
  claim if result and warning is some(text) { text.size > 0 and text[0] == 'N' }

  warning is some(text) and announcement.bytes.is_prefix_of(text.bytes)
}

pub fn about(draft: Draft, tournament: Tournament) -> List<Text> {
  proved require draft.follows(tournament)

  // If a rematch can't be avoided, that's the first thing that the desk says.
  claim if rules.is_rematch_forced(tournament.rounds, draft.field.players) {
    is_announcement(result.first())
  }

  // If anyone is over the side limit, there's a warning about it.
  claim if draft.field.over_count(draft.lineup) > 0 {
    limit_warning(draft, tournament) is some(warning) and result.has(warning)
  }

  [
    rematch_warning(draft, tournament),
    bye_warning(draft, tournament),
    results_warning(tournament),
    // These come last, since their names can fill a dialog.
    limit_warning(draft, tournament),
    absence_warning(draft, tournament),
  ].filter_map(warning => warning)
}

fn rematch_warning(draft: Draft, tournament: Tournament) -> Text? {
  proved require draft.follows(tournament)
  claim is_announcement(result) == rules.is_rematch_forced(tournament.rounds, draft.field.players)

  proof draft.knows_of_rematches(tournament.rounds)
  var numbers = List<Text>()
  for at, board in draft.lineup.boards {
    invariant numbers.size
      == draft.lineup.boards[..at].count(earlier => draft.field.has_met(earlier))

    if draft.field.is_rematch(board) { numbers.push("{at + 1}") }
  }

  if numbers.is_empty() { return none }
  found = if numbers.size == 1 { "Rematch on board" } else { "Rematches on boards" }
  list = "{found} {numbers.join(", ")}."
  if not draft.needs_rematch() { return "{list} A pairing without one exists, so swap again." }

  extra = numbers.size - draft.field.count_rematches(draft.proposal)
  added = if extra > 0 { " Your swaps added {extra}." } else { "" }
  "{announcement} {list}{added}"
}

fn bye_warning(draft: Draft, tournament: Tournament) -> Text? {
  player = try draft.lineup.bye
  field = draft.field
  byes = field.count_byes(player)
  if byes == 0 { return none }

  again = "{tournament.players[player].name} has had {byes.with_noun("bye", "byes")} already."
  if byes > field.count_earlier_byes(draft.proposal) {
    "{again} Someone with fewer can take this one, so swap again."
  } else if field.players.any(other => field.count_byes(other) < byes) {
    "{again} Giving this one to anyone with fewer would force a rematch."
  } else {
    "{again} Nobody has had fewer."
  }
}

// The names come at the end, so that a list which is cut doesn't hide the cause.
fn limit_warning(draft: Draft, tournament: Tournament) -> Text? {
  claim (result is none) == (draft.field.over_count(draft.lineup) == 0)

  over = side_limit.players_over(draft.field, draft.lineup)
  if over.is_empty() { return none }
  names = over.map(id => tournament.players[id].name).join(", ")
  forced = side_limit.players_over(draft.field, draft.proposal)
  if over.size > forced.size {
    extra = over.size - forced.size
    return "Your swaps put {over.size} over the side limit, {extra} more than the desk did: {names}."
  }

  cause = "The desk couldn't avoid putting {forced.size} over the side limit"
  if over.sorted() == forced.sorted() {
    "{cause}: {names}."
  } else {
    "{cause}. After your swaps: {names}."
  }
}

fn absence_warning(draft: Draft, tournament: Tournament) -> Text? {
  absent = (try tournament.rounds.last()).absentees().filter(id => draft.field.players.has(id))
  if absent.is_empty() { return none }
  names = absent.map(id => tournament.players[id].name).join(", ")
  "Absent in round {tournament.rounds.size}: {names}. You may want to withdraw them."
}

fn results_warning(tournament: Tournament) -> Text? {
  var gaps = List<Text>()
  for at, round in tournament.rounds {
    if round.missing_results() > 0 { gaps.push("{round.missing_results()} in round {at + 1}") }
  }

  if gaps.is_empty() { return none }
  "Results are missing ({gaps.join(", ")}). Those games score nothing for now."
}
