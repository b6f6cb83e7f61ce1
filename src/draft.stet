// A round that has been paired but not confirmed. The organizer may swap anyone, even by way of a
// lineup that breaks a rule, but can only confirm one that keeps the rules as well as the desk's
// own.
import ./field { Field }
import ./lineup { Lineup, PlayerId }
import ./pairing
import ./penalties { Form }
import ./rules { is_complete }
import ./sheet { Sheet }
import ./tournament { Round, Tournament }

pub type Draft {
  pub readonly field: Field,
  // What the desk came up with, before any swaps.
  pub readonly proposal: Lineup,
  pub readonly lineup: Lineup,
}
  claim is_complete(@proposal, @field.players) and is_complete(@lineup, @field.players)
  claim every other: Lineup {
    if is_complete(other, @field.players) { @field.is_as_fair(@proposal, other) }
  }

  // No round that could be confirmed puts fewer over the side limit than the desk's own.
  claim every other: Lineup {
    if is_complete(other, @field.players) and @field.is_as_fair(other, @proposal) {
      @field.over_count(@proposal) <= @field.over_count(other)
    }
  }

pub type Objection = avoidable_rematch | avoidable_bye

// The draft is for the tournament's active players, and knows their scores, their games and who's
// away.
pub spec fn Draft.follows(self, tournament: Tournament) -> Bool {
  rules.are_to_be_paired(@field.players, tournament)
    and rules.are_away(@field.away, tournament)
    and @field.follows(tournament.rounds)
    and @field.forms() == penalties.forms_after(tournament)
    and @field.has_side_limit
}

pub fn Draft.new(tournament: Tournament) -> Draft {
  claim result.follows(tournament)
  claim result.lineup == result.proposal
  claim rules.is_fair(tournament.rounds, tournament.players_to_pair(), result.proposal)
  claim penalties.is_best(tournament, tournament.players_to_pair(), result.proposal)

  field = Field.for_next_round(tournament)
  proposal = pairing.propose(field)

  prove every other: Lineup {
    if is_complete(other, field.players) { agrees(field, tournament.rounds, other) }
  } by {
    field_agrees(field, tournament.rounds, other)
  }

  prove every other: Lineup {
    field.penalty(other)
      == penalties.of_lineup(penalties.forms_after(tournament), tournament.players_to_pair(), other)
  } by {
    order_is_ignored(field.forms(), field.players, tournament.players_to_pair(), other)
  }

  prove every other: Lineup {
    field.over_count(other) == penalties.over_in(penalties.forms_after(tournament), other)
  } by {
    over_counts_agree(field, other)
  }

  Draft { field, proposal, lineup: proposal }
}

// False once a result, the list of active players or who's away has changed.
pub fn Draft.is_current(self, tournament: Tournament) -> Bool {
  claim if result { @follows(tournament) }

  @field == Field.for_next_round(tournament)
}

pub fn Draft.sheet(self) -> Sheet { Sheet { lineup: @lineup, away: @field.away } }

pub fn Draft.swap(edit self, a: PlayerId, b: PlayerId) {
  require @field.players.has(a) and @field.players.has(b)
  claim @field == old @field and @proposal == old @proposal

  @lineup = @lineup.swapped(a, b)
  if not @lineup.is_complete(@field.players) { panic("a swap keeps the same players") }
}

// True if every complete lineup has a rematch.
pub fn Draft.needs_rematch(self) -> Bool { @field.count_rematches(@proposal) > 0 }

pub proof fn Draft.knows_of_rematches(self, rounds: [Round]) {
  require @field.follows(rounds)
  claim (@field.rematch_count(@proposal) > 0) == rules.is_rematch_forced(rounds, @field.players)
  claim if rules.is_rematch_forced(rounds, @field.players) { @field.rematch_count(@lineup) > 0 }

  prove every other: Lineup {
    if is_complete(other, @field.players) { agrees(@field, rounds, other) }
  } by {
    field_agrees(@field, rounds, other)
  }
}

pub fn Draft.objection(self) -> Objection? {
  if @field.count_rematches(@lineup) > 0 and not @needs_rematch() { return :avoidable_rematch }
  if @field.count_earlier_byes(@lineup) > @field.count_earlier_byes(@proposal) {
    return :avoidable_bye
  }

  none
}

pub fn Draft.confirm(self, edit tournament: Tournament) {
  require @is_current(tournament)
  claim if fails { identical(tournament, old tournament) }
  claim if succeeds {
    tournament.rounds.size == (old tournament).rounds.size + 1
      and tournament.rounds[tournament.rounds.size - 1].lineup == @lineup
  }

  // A round is confirmed exactly when it keeps the rules on rematches and byes.
  claim succeeds
    == rules.is_fair((old tournament).rounds, (old tournament).players_to_pair(), @lineup)

  // The desk calls a rematch unavoidable exactly when it is.
  claim @needs_rematch() == every other: Lineup {
    if is_complete(other, (old tournament).players_to_pair()) {
      rules.has_rematch((old tournament).rounds, other)
    }
  }

  prove every other: Lineup {
    is_complete(other, @field.players) == is_complete(other, tournament.players_to_pair())
  }

  prove every other: Lineup {
    if is_complete(other, @field.players) { agrees(@field, tournament.rounds, other) }
  } by {
    field_agrees(@field, tournament.rounds, other)
  }

  if @objection() is some(objection) { fail objection }
  tournament.add_round(@lineup, proposal: if @lineup == @proposal { none } else { @proposal })
}

spec fn agrees(field: Field, rounds: [Round], lineup: Lineup) -> Bool {
  (field.rematch_count(lineup) > 0) == rules.has_rematch(rounds, lineup)
    and field.rematch_count(lineup) == rules.rematch_count(rounds, lineup)
    and field.bye_count(lineup) == rules.bye_count(rounds, lineup)
}

proof fn field_agrees(field: Field, rounds: [Round], lineup: Lineup) {
  require field.follows(rounds), is_complete(lineup, field.players)
  claim agrees(field, rounds, lineup)
}

proof fn over_counts_agree(field: Field, lineup: Lineup) {
  require field.has_side_limit
  claim field.over_count(lineup) == penalties.over_in(field.forms(), lineup)
}

proof fn order_is_ignored(
  forms: [Form],
  some_order: [PlayerId],
  another: [PlayerId],
  lineup: Lineup,
) {
  require is_permutation(some_order, another)
  claim penalties.of_lineup(forms, some_order, lineup)
    == penalties.of_lineup(forms, another, lineup)
}
