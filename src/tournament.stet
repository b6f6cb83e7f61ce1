// The record of a tournament: its players, and the rounds that have been confirmed. Standings and
// pairings are worked out from this, and from nothing else.
import json { Json }
import ./history { HalfPoints, History }
import ./lineup { Lineup, PlayerId, Side }
import ./names { NameError }
import ./rules
import ./scoring
import ./sheet { Sheet }

// A forfeit is a result, but its game was never played.
pub table Outcome   | is_forfeit: Bool {
  first_won         | false
  draw              | false
  second_won        | false
  first_by_forfeit  | true
  second_by_forfeit | true
  both_absent       | true
}

pub data Player { name: Text, is_active: Bool = true }

// A player has asked to be away for a round that isn't confirmed yet. It's counted from 0.
pub data Mark { player: PlayerId, round: Size }

// One board's result. `round` and `board` are counted from 0.
pub data Forfeit { round: Size, board: Size, outcome: Outcome }

pub data Round {
  lineup: Lineup,
  // Those who asked to be away, and so aren't in the lineup.
  away: List<PlayerId> = [],
  // Has an item for each board, which is none until its result is entered.
  outcomes: List<Outcome?>,
  // Each player's score when the round was paired. A later correction doesn't change these, so the
  // desk can still give the reasons that it had.
  scores: List<HalfPoints>,
  // The forfeits that the earlier rounds had then, which are kept for the same reason.
  earlier_forfeits: List<Forfeit> = [],
  // The desk's own lineup, if the organizer changed it.
  proposal: Lineup? = none,
  // False for a round that was paired before the desk had a side limit, which was then no reason.
  has_side_limit: Bool = false,
}

pub type Tournament {
  pub readonly players: List<Player> = [],
  pub readonly rounds: List<Round> = [],
  pub readonly marks: Set<Mark> = Set(),
}
  // Only `take_back` removes a confirmed round, and nothing changes who sat where or what they were
  // paired from.
  claim every method except [take_back] {
    @rounds.size >= (old @rounds).size and every at, was in old @rounds {
      @rounds[at].lineup == was.lineup
        and @rounds[at].away == was.away
        and @rounds[at].outcomes.size == was.outcomes.size
        and @rounds[at].scores == was.scores
        and @rounds[at].earlier_forfeits == was.earlier_forfeits
        and @rounds[at].proposal == was.proposal
        and @rounds[at].has_side_limit == was.has_side_limit
    }
  }

pub Tournament is Json { is_saved = true }

// The first of several names that can't be added, by its position among them.
pub data BadName { at: Size, problem: NameError }

pub table Outcome.is_forfeit_win(self, side: Side) -> Bool {
  :first_by_forfeit  | :first  => true
  :second_by_forfeit | :second => true
  _                  | _       => false
}

pub fn Tournament.new() -> Tournament { Tournament {} }

pub fn Tournament.active_players(self) -> List<PlayerId> {
  claim every id: PlayerId {
    result.count_of(id) == Int(id < @players.size and @players[id].is_active)
  }

  var active = List<PlayerId>()
  for id, player in @players {
    if player.is_active { active.push(id) }
  }

  active
}

// True if the player is marked as away for the next round to be confirmed.
pub fn Tournament.is_away(self, player: PlayerId) -> Bool {
  @marks.has(Mark { player, round: @rounds.size })
}

pub fn Tournament.players_to_pair(self) -> List<PlayerId> {
  claim rules.are_to_be_paired(result, self)

  @active_players().filter(id => not @is_away(id))
}

pub fn Tournament.away_players(self) -> List<PlayerId> {
  claim rules.are_away(result, self)

  @active_players().filter(id => @is_away(id))
}

// A latecomer starts with no points, and is paired from the next round on.
pub fn Tournament.add_player(edit self, typed: Str) -> PlayerId {
  @players.push(Player { name: names.checked(taken_readings(@players), typed) })
  @players.size - 1
}

// Each name has to be free among the players and the names before it.
pub fn Tournament.add_players(edit self, typed: [Text]) {
  // Everyone is added, in order, or else nobody is.
  claim if fails { @players == old @players }
  claim if succeeds {
    @players == old @players + typed.map(name => Player { name: names.cleaned(name) })
  }

  var taken = taken_readings(@players), joining = List<Player>()
  for at, entry in typed {
    name = names.checked(taken, entry) catch problem { fail BadName { at, problem } }
    taken.add(names.reading_of(name))
    joining.push(Player { name })
  }

  @players.append(joining)
}

pub fn Tournament.rename(edit self, id: PlayerId, typed: Str) {
  require id < @players.size

  name = names.checked(taken_readings(@players, owner: id), typed)
  @players[id].name = name
}

// Withdraws a player or brings one back. Rounds that are already confirmed keep their seats.
pub fn Tournament.set_active(edit self, id: PlayerId, is_active: Bool) {
  require id < @players.size

  // A withdrawal cancels that player's marks, and nobody else's.
  claim every mark: Mark {
    @marks.has(mark) == ((old @marks).has(mark) and (is_active or mark.player != id))
  }

  @players[id].is_active = is_active
  if not is_active { @marks.retain(mark => mark.player != id) }
}

// Marks a player as away for the next round to be confirmed, or removes that mark.
pub fn Tournament.set_away(edit self, id: PlayerId, is_away: Bool) {
  require id < @players.size and @players[id].is_active
  claim @rounds == old @rounds and @players == old @players
  claim every other: Mark {
    @marks.has(other)
      == if other.player == id and other.round == @rounds.size {
        is_away
      } else {
        (old @marks).has(other)
      }
  }

  mark = Mark { player: id, round: @rounds.size }
  if is_away { @marks.add(mark) } else { @marks.swap_remove(mark) }
}

pub fn Tournament.add_round(edit self, take lineup: Lineup, take proposal: Lineup? = none) {
  require lineup.is_complete(@players_to_pair())
  claim @rounds.size == (old @rounds).size + 1 and @rounds[@rounds.size - 1].lineup == old lineup

  // Every active player appears exactly once, seated or away, and nobody else does.
  claim every id: PlayerId {
    rules.seated(old lineup).count_of(id) + @rounds[@rounds.size - 1].away.count_of(id)
      == Int(id < @players.size and @players[id].is_active)
  }

  // Those who were marked for this round are away, and only those marks are used up.
  claim rules.are_away(@rounds[@rounds.size - 1].away, old self)
  claim every mark: Mark {
    @marks.has(mark) == ((old @marks).has(mark) and mark.round != (old @rounds).size)
  }

  // The round keeps the scores that it was paired from.
  claim @rounds[@rounds.size - 1].scores.size == @players.size
    and every id, score in @rounds[@rounds.size - 1].scores {
      score == scoring.score_of(old @rounds, id)
    }

  // It keeps the forfeits too, and that there was a side limit.
  claim rules.was_paired_from(@rounds, @rounds.size - 1, old @rounds)
  claim @rounds[@rounds.size - 1].has_side_limit

  scores = List.filled_by(@players.size, id => History.of(id, @rounds).score())
  outcomes = List<Outcome?>.filled(lineup.boards.size, none)
  away = @away_players()
  number = @rounds.size
  @marks.retain(mark => mark.round != number)
  @rounds.push(Round {
    lineup,
    away,
    outcomes,
    scores,
    earlier_forfeits: forfeits_in(@rounds),
    proposal,
    has_side_limit: true,
  })
}

// Removes the last round, which has to be without a result.
pub fn Tournament.take_back(edit self) {
  require @rounds.last() is some(round) and not round.has_results()
  claim @rounds == (old @rounds)[..(old @rounds).size - 1] and @players == old @players

  // No result is lost.
  claim every number, was in old @rounds {
    every board, outcome in was.outcomes {
      outcome is none or (number < @rounds.size and @rounds[number].outcomes[board] == outcome)
    }
  }

  // Those who were away are marked for that round again, unless they're withdrawn. Every other mark
  // stays with its own round.
  claim every mark: Mark {
    @marks.has(mark)
      == ((old @marks).has(mark)
        or (mark.round == @rounds.size
          and (old @rounds)[mark.round].away.has(mark.player)
          and rules.is_active(self, mark.player)))
  }

  last = @rounds.pop() else panic("there's a round")
  for player in last.away {
    if @players[player].is_active { @marks.add(Mark { player, round: @rounds.size }) }
  }
}

fn forfeits_in(rounds: [Round]) -> List<Forfeit> {
  claim every forfeit: Forfeit { result.has(forfeit) == rules.has_forfeit(rounds, forfeit) }

  var forfeits = List<Forfeit>()
  for number, round in rounds {
    for board, entered in round.outcomes {
      if entered is some(outcome) and outcome.is_forfeit {
        forfeits.push(Forfeit { round: number, board, outcome })
      }
    }
  }

  forfeits
}

// The rounds before this one, with the forfeits that they had when it was paired. Their other
// results are left out, since the round has its own copy of the scores.
pub fn Tournament.rounds_before(self, number: Size) -> List<Round> {
  claim every then: List<Round> {
    if rules.was_paired_from(@rounds, number, then) { rules.have_same_forfeits(result, then) }
  }

  var earlier = @rounds[..number].map(round => Round {
    ..round,
    outcomes: List.filled(round.outcomes.size, none),
  })

  forfeits = @rounds[number].earlier_forfeits
  for done, forfeit in forfeits {
    // Only results change here, and each is one of the forfeits that the round has kept.
    invariant rules.have_same_boards(@rounds[..number], earlier)
    invariant every at, round in earlier {
      every board, entered in round.outcomes {
        if entered is some(outcome) { forfeits.has(Forfeit { round: at, board, outcome }) }
      }
    }

    // A forfeit that has been put back stays there.
    invariant every kept in forfeits[..done] {
      kept.round < number
        and kept.board < earlier[kept.round].outcomes.size
        and earlier[kept.round].outcomes[kept.board] is not none
    }

    earlier[forfeit.round].outcomes[forfeit.board] = forfeit.outcome
  }

  earlier
}

// Enters, corrects or clears the result on one board of any round.
pub fn Tournament.record(edit self, round: Size, board: Size, outcome: Outcome?) {
  require round < @rounds.size and board < @rounds[round].outcomes.size
  claim @rounds[round].outcomes == (old @rounds)[round].outcomes.with_item_at(board, outcome)
  claim every at, was in old @rounds { at == round or @rounds[at] == was }
  claim @players == old @players

  // The old result's points are taken back, the new one's are given, and nobody else's score moves.
  claim every player: PlayerId {
    scoring.score_of(@rounds, player) - scoring.award(@rounds[round], board, player)
      == scoring.score_of(old @rounds, player) - scoring.award((old @rounds)[round], board, player)
  } by {
    scoring.one_result_changes(old @rounds, @rounds, round, board, player)
  }

  @rounds[round].outcomes[board] = outcome
}

pub fn Round.sheet(self) -> Sheet { Sheet { lineup: @lineup, away: @away } }

pub fn Round.missing_results(self) -> Size { @outcomes.count(outcome => outcome is none) }

pub fn Round.has_results(self) -> Bool { @outcomes.any(outcome => outcome is not none) }

// Those who didn't turn up for a game that was forfeited.
pub fn Round.absentees(self) -> List<PlayerId> {
  var absent = List<PlayerId>()
  for at, board in @lineup.boards {
    outcome = @outcomes[at] else continue
    for side in Side.all {
      if outcome.is_forfeit and not outcome.is_forfeit_win(side) { absent.push(board.player(side)) }
    }
  }

  absent
}

// How the players' names read, apart from that of `owner`.
fn taken_readings(players: [Player], owner: PlayerId? = none) -> Set<Text> {
  var taken = Set<Text>()
  for id, player in players {
    if owner != id { taken.add(names.reading_of(player.name)) }
  }

  taken
}
