// What pairing needs to know about the players before a round.
import ./history { HalfPoints, History }
import ./lineup { Board, Lineup, PlayerId, Side }
import ./penalties { Form }
import ./rules
import ./standings
import ./tournament { Round, Tournament }

pub data Entrant { history: History, score: HalfPoints }

pub data Field {
  // Those who are to be paired, from the leader down.
  players: List<PlayerId>,
  // Those who have asked to be away, in order of entry.
  away: List<PlayerId>,
  // Has an item for every id, including those of withdrawn players.
  entrants: List<Entrant>,
  // Only false for a round that an older desk paired.
  has_side_limit: Bool,
}

// The field knows who met whom in these rounds, and who had the byes.
pub spec fn Field.follows(self, rounds: [Round]) -> Bool {
  (every id in @players { id < @entrants.size }) and every id, entrant in @entrants {
    entrant.history.byes == rules.byes_of(rounds, id) and every other: PlayerId {
      entrant.history.has_met(other) == rules.have_met(rounds, id, other)
    }
  }
}

pub spec fn Entrant.form(self) -> Form {
  penalties.form_from(@score, @history.appearances(), @history.forfeit_wins)
}

pub spec fn Field.forms(self) -> [Form] { @entrants.map(entrant => entrant.form()) }

pub fn Field.for_next_round(tournament: Tournament) -> Field {
  claim result.follows(tournament.rounds)
  claim result.forms() == penalties.forms_after(tournament)
  claim is_permutation(result.players, tournament.players_to_pair())
  claim rules.are_away(result.away, tournament)
  claim result.has_side_limit

  var places = List.filled(tournament.players.size, 0)
  for row in standings.rank(tournament) { places[row.player] = row.place }

  histories = List.filled_by(tournament.players.size, id => History.of(id, tournament.rounds))
  Field {
    players: tournament.players_to_pair().sorted_by(id => places[id]),
    away: tournament.away_players(),
    entrants: histories.map(history => Entrant { history, score: history.score() }),
    has_side_limit: true,
  }
}

// The field as it was when a confirmed round was paired, except that ties are in order of entry.
pub fn Field.for_past_round(tournament: Tournament, number: Size) -> Field {
  claim is_permutation(result.players, rules.seated(tournament.rounds[number].lineup))
  claim result.entrants.size == tournament.rounds[number].scores.size
  claim result.away == tournament.rounds[number].away
  claim result.has_side_limit == tournament.rounds[number].has_side_limit

  // The sides, opponents and forfeit wins are those of the earlier rounds as they stood then,
  // whatever has been corrected since.
  claim every then: List<Round> {
    if rules.was_paired_from(tournament.rounds, number, then) {
      every id, score in tournament.rounds[number].scores {
        result.forms()[id] == penalties.form_in(then, id, score)
      }
    }
  } by {
    penalties.only_forfeits_matter(tournament.rounds_before(number), then)
  }

  round = tournament.rounds[number]
  earlier = tournament.rounds_before(number)
  Field {
    players: round.lineup.players().sorted_by(id => (-round.scores[id], id)),
    away: round.away,
    entrants: List.filled_by(round.scores.size, id => Entrant {
      history: History.of(id, earlier),
      score: round.scores[id],
    }),
    has_side_limit: round.has_side_limit,
  }
}

pub fn Field.meetings(self, board: Board) -> Size {
  claim result == @entrants[board.first].form().opponents.count(id => id == board.second)
  claim (result > 0) == @has_met(board)

  @entrants[board.first].history.games.count(game => game.opponent == board.second)
}

pub fn Field.is_rematch(self, board: Board) -> Bool {
  claim result == @has_met(board)

  @meetings(board) > 0
}

pub fn Field.count_rematches(self, lineup: Lineup) -> Size {
  claim result == @rematch_count(lineup)

  lineup.boards.count(board => @is_rematch(board))
}

pub fn Field.count_byes(self, player: PlayerId) -> Size { @entrants[player].history.byes }

// How many byes the player who sits this lineup out has had already, or 0 if nobody does.
pub fn Field.count_earlier_byes(self, lineup: Lineup) -> Size {
  claim result == @bye_count(lineup)

  if lineup.bye is some(player) { @count_byes(player) } else { 0 }
}

// The rest are for claims, and have an answer even for an id that the field doesn't know. Here and
// in rules.stet, a noun such as `rematch_count` is a spec, and a verb such as `count_rematches` is
// the code for it.

pub spec fn Field.has_met(self, board: Board) -> Bool {
  @entrants.get(board.first) is some(entrant) and entrant.history.has_met(board.second)
}

pub spec fn Field.rematch_count(self, lineup: Lineup) -> Int {
  lineup.boards.count(board => @has_met(board))
}

pub spec fn Field.bye_count(self, lineup: Lineup) -> Int {
  if lineup.bye is some(player) and @entrants.get(player) is some(entrant) {
    entrant.history.byes
  } else {
    0
  }
}

pub spec fn Field.is_over(self, player: PlayerId, side: Side) -> Bool {
  @has_side_limit and penalties.is_over(penalties.form_of(@forms(), player), side)
}

pub spec fn Field.over_on(self, board: Board) -> Int {
  Int(@is_over(board.first, :first)) + Int(@is_over(board.second, :second))
}

pub spec fn Field.fewest_over(self, board: Board) -> Int {
  min(@over_on(board), @over_on(Board { first: board.second, second: board.first }))
}

pub spec fn Field.over_count(self, lineup: Lineup) -> Int {
  lineup.boards.sum(board => @over_on(board))
}

// This is `rules.is_as_fair`, by what the field knows.
pub spec fn Field.is_as_fair(self, lineup: Lineup, other: Lineup) -> Bool {
  if (@rematch_count(lineup) > 0) != (@rematch_count(other) > 0) {
    return @rematch_count(other) > 0
  }

  @bye_count(lineup) <= @bye_count(other)
}

// The board's penalty with its better sides, which are those that put fewer over the side limit.
pub spec fn Field.best_penalty(self, board: Board) -> Int {
  turned = Board { first: board.second, second: board.first }
  if @over_on(board) == @over_on(turned) { return penalties.of_best_sides(@forms(), board) }
  penalties.of_board(@forms(), if @over_on(board) < @over_on(turned) { board } else { turned })
}

pub spec fn Field.penalty(self, lineup: Lineup) -> Int {
  penalties.of_lineup(@forms(), @players, lineup)
}

// Between lineups that are equally fair, fewer players over the side limit come first, then fewer
// rematches, and then a lower penalty.
pub spec fn Field.is_as_good(self, lineup: Lineup, other: Lineup) -> Bool {
  (@over_count(lineup), @rematch_count(lineup), @penalty(lineup))
    <= (@over_count(other), @rematch_count(other), @penalty(other))
}
