// A round that has been paired but not confirmed. The organizer may swap anyone, even by way of a
// lineup that breaks a rule, but can only confirm one that keeps the rules as well as the desk's
// own.
import ./field { Field }
import ./lineup { Lineup, PlayerId }
import ./pairing
import ./tournament { Tournament }

pub type Draft {
  pub readonly field: Field,
  // What the desk came up with, before any swaps.
  pub readonly proposal: Lineup,
  pub readonly lineup: Lineup,
}

pub type Objection = avoidable_rematch | avoidable_bye

pub fn Draft.new(tournament: Tournament) -> Draft {
  field = Field.for_next_round(tournament)
  proposal = pairing.propose(field)
  Draft { field, proposal, lineup: proposal }
}

// False once a result or the list of active players has changed.
pub fn Draft.is_current(self, tournament: Tournament) -> Bool {
  @field == Field.for_next_round(tournament)
}

pub fn Draft.swap(edit self, a: PlayerId, b: PlayerId) {
  require @field.players.has(a) and @field.players.has(b)

  @lineup = @lineup.swapped(a, b)
}

// True if every complete lineup has a rematch.
pub fn Draft.needs_rematch(self) -> Bool { @field.rematches(@proposal) > 0 }

pub fn Draft.objection(self) -> Objection? {
  if @field.rematches(@lineup) > 0 and not @needs_rematch() { return :avoidable_rematch }
  if @field.earlier_byes(@lineup) > @field.earlier_byes(@proposal) { return :avoidable_bye }
  none
}

pub fn Draft.confirm(self, edit tournament: Tournament) {
  require @is_current(tournament)

  if @objection() is some(objection) { fail objection }
  tournament.add_round(@lineup, proposal: if @lineup == @proposal { none } else { @proposal })
}
