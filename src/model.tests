// A slow model of the spec's words and the on-screen guide's. It reads the rounds for itself, and
// mustn't call the code that it checks.
import ./helpers { lineup_of }
import ./lineup { Board, Lineup, PlayerId, Side }
import ./tournament { Outcome, Round, Tournament }

pub fn away(club: Tournament) -> List<PlayerId> {
  club.marks.keys().filter(mark => mark.round == club.rounds.size).map(mark => mark.player).sorted()
}

pub fn to_pair(club: Tournament) -> List<PlayerId> {
  marked = away(club)
  club.active_players().filter(id => not marked.has(id))
}

// Those to be paired who were absent for a forfeit in the last round.
pub fn absent(club: Tournament) -> List<PlayerId> {
  round = club.rounds.last() else return []
  var players = List<PlayerId>()
  for at, board in round.lineup.boards {
    outcome = round.outcomes[at]
    if outcome is some(:second_by_forfeit | :both_absent) { players.push(board.first) }
    if outcome is some(:first_by_forfeit | :both_absent) { players.push(board.second) }
  }

  players.filter(id => to_pair(club).has(id))
}

// A round has a row for each board, and one for each player who isn't on a board.
pub fn row_count(lineup: Lineup, away: [PlayerId]) -> Size {
  lineup.boards.size + Int(lineup.bye is not none) + away.size
}

// Lists every complete lineup, with its boards in order of their lowest ids.
pub fn every_lineup(players: [PlayerId]) -> List<Lineup> {
  first = players.first() else return [lineup_of([])]
  var lineups = List<Lineup>()
  if players.size % 2 == 1 {
    for rest in every_lineup(players[1..]) { lineups.push(Lineup { ..rest, bye: first }) }
  }

  for mate in players[1..] {
    for rest in every_lineup(players[1..].filter(player => player != mate)) {
      for board in lineup_of([(first, mate), (mate, first)]).boards {
        lineups.push(Lineup { ..rest, boards: [board] + rest.boards })
      }
    }
  }

  lineups
}

pub fn is_forfeit(outcome: Outcome?) -> Bool {
  outcome is some(:first_by_forfeit | :second_by_forfeit | :both_absent)
}

// The boards whose games were played, or still may be.
pub fn unforfeited(round: Round) -> List<Board> {
  var boards = List<Board>()
  for at, board in round.lineup.boards {
    if not is_forfeit(round.outcomes[at]) { boards.push(board) }
  }

  boards
}

pub fn repeated_games(club: Tournament, lineup: Lineup) -> Int {
  played = club.rounds.flat_map(round => unforfeited(round))
  lineup.boards.count(board => {
    played.has(board) or played.has(Board { first: board.second, second: board.first })
  })
}

pub fn byes_taken(club: Tournament, lineup: Lineup) -> Int {
  club.rounds.count(round => lineup.bye is not none and round.lineup.bye == lineup.bye)
}

pub fn is_rematch_forced(club: Tournament) -> Bool {
  every_lineup(to_pair(club)).all(lineup => repeated_games(club, lineup) > 0)
}

// The lineups that may be confirmed. They have no rematch if any lineup has none, and of those they
// give the bye to someone who has had the fewest.
pub fn fair_lineups(club: Tournament) -> List<Lineup> {
  all = every_lineup(to_pair(club))
  fresh = all.filter(lineup => repeated_games(club, lineup) == 0)
  rivals = if fresh.is_empty() { all } else { fresh }
  fewest_byes = rivals.map(lineup => byes_taken(club, lineup)).min()
  rivals.filter(lineup => byes_taken(club, lineup) == fewest_byes)
}

// The lineup as `every_lineup` and `fair_lineups` would list it.
pub fn in_id_order(lineup: Lineup) -> Lineup {
  Lineup { ..lineup, boards: lineup.boards.sorted_by(board => min(board.first, board.second)) }
}

pub fn is_fair(club: Tournament, lineup: Lineup) -> Bool {
  fair_lineups(club).has(in_id_order(lineup))
}

// The half points that the first and the second player get.
table shares(outcome: Outcome) -> (Int, Int) {
  :first_won         => (2, 0)
  :draw              => (1, 1)
  :second_won        => (0, 2)
  :first_by_forfeit  => (2, 0)
  :second_by_forfeit => (0, 2)
  :both_absent       => (0, 0)
}

// Lists each finished game twice, as the player, the opponent and the player's half points. These
// are either the games that were played, or those that were forfeited.
fn results(club: Tournament, are_forfeits: Bool = false) -> List<(PlayerId, PlayerId, Int)> {
  var found = List<(PlayerId, PlayerId, Int)>()
  for round in club.rounds {
    for at, board in round.lineup.boards {
      if is_forfeit(round.outcomes[at]) != are_forfeits { continue }
      (first, second) = shares(round.outcomes[at] else continue)
      found.push((board.first, board.second, first))
      found.push((board.second, board.first, second))
    }
  }

  found
}

// Everyone's half points, by id.
pub fn scores(club: Tournament) -> List<Int> {
  var totals = List.filled(club.players.size, 0)
  for (player, _, share) in results(club) + results(club, are_forfeits: true) {
    totals[player] += share
  }

  for round in club.rounds {
    if round.lineup.bye is some(player) { totals[player] += 2 }
    for player in round.away { totals[player] += 1 }
  }

  totals
}

// The figures are the score and Buchholz in half points, Sonneborn-Berger in quarters, and wins.
pub data TableRow { place: Int, player: PlayerId, figures: List<Int> }

pub fn standings_table(club: Tournament) -> List<TableRow> {
  totals = scores(club)
  var figures: List<List<Int>> = totals.map(total => [total, 0, 0, 0])
  for (player, opponent, share) in results(club) {
    figures[player][1] += totals[opponent]
    if share == 1 { figures[player][2] += totals[opponent] }
    if share == 2 {
      figures[player][2] += 2 * totals[opponent]
      figures[player][3] += 1
    }
  }

  rows = List.filled_by(figures.size, player => TableRow {
    place: 1 + figures.count(other => other > figures[player]),
    player,
    figures: figures[player],
  })

  rows.sorted_by(row => (row.place, row.player))
}

// What the penalties depend on, by id. The lists have an item for each game, oldest first.
pub data Form {
  score: Int,
  sides: List<Side> = [],
  opponents: List<PlayerId> = [],
  forfeit_wins: Int = 0,
}

pub fn forms(club: Tournament) -> List<Form> {
  var all = scores(club).map(score => Form { score })
  for (player, _, share) in results(club, are_forfeits: true) {
    if share == 2 { all[player].forfeit_wins += 1 }
  }

  for round in club.rounds {
    for board in unforfeited(round) {
      all[board.first].sides.push(:first)
      all[board.first].opponents.push(board.second)
      all[board.second].sides.push(:second)
      all[board.second].opponents.push(board.first)
    }
  }

  all
}

// Those whom the lineup puts over the side limit, in the order of their seats.
pub fn over_limit(all: [Form], lineup: Lineup) -> List<PlayerId> {
  var players = List<PlayerId>()
  for board in lineup.boards {
    for (player, side) in [(board.first, Side.first), (board.second, Side.second)] {
      sides = all[player].sides + [side]
      is_third_running = sides.last_items(3) == [side, side, side]
      is_three_ahead = sides.sum(had => if had == side { 1 } else { -1 }) >= 3
      if is_third_running or is_three_ahead { players.push(player) }
    }
  }

  players
}

// The weights are written out again here, so that a change to one is noticed.
pub fn board_penalties(all: [Form], board: Board) -> List<(Text, Int)> {
  gap = all[board.first].score - all[board.second].score
  var uneven = 0, repeated = 0
  for (player, side) in [(board.first, Side.first), (board.second, Side.second)] {
    surplus = all[player].sides.sum(had => if had == side { 1 } else { -1 })
    if surplus > 0 { uneven += 60 * surplus * surplus }
    if all[player].sides.last() == side { repeated += 20 }
  }

  [
    ("score gap", 100 * gap * gap),
    ("uneven sides", uneven),
    ("same side again", repeated),
    ("met before", 2000 * all[board.first].opponents.count(id => id == board.second)),
  ]
}

pub fn bye_penalties(all: [Form], lineup: Lineup) -> List<(Text, Int)> {
  player = lineup.bye else return []
  var lead = 0
  for board in lineup.boards {
    lead = max(lead, all[player].score - min(all[board.first].score, all[board.second].score))
  }

  [
    ("bye's score gap", 100 * lead * lead),
    ("bye before a game", if all[player].sides.is_empty() { 2000 } else { 0 }),
    ("bye's forfeit wins", 2000 * all[player].forfeit_wins),
  ]
}

pub fn penalty(all: [Form], lineup: Lineup) -> Int {
  parts = lineup.boards.flat_map(board => board_penalties(all, board)) + bye_penalties(all, lineup)
  parts.sum(((_, amount)) => amount)
}

pub fn points(halves: Int) -> Text { quarter_points(2 * halves) }

pub fn quarter_points(quarters: Int) -> Text {
  decimal = "{F64(quarters) / 4.0}".replace(".25", "¼").replace(".5", "½").replace(".75", "¾")
  if quarters == 0 { decimal } else { decimal.trim_prefix("0") }
}

// Lists the lineup with `a` and `b` swapped, for every choice of sides on the boards that changed.
pub fn swaps(lineup: Lineup, a: PlayerId, b: PlayerId) -> List<Lineup> {
  moves = Map.of_pairs([(a, b), (b, a)])
  var options: List<Lineup> = [lineup_of([], bye: lineup.bye.map(id => moves.get(id) else id))]
  for board in lineup.boards {
    (first, second) =
      (moves.get(board.first) else board.first, moves.get(board.second) else board.second)
    var choices = lineup_of([(first, second)]).boards
    if choices[0] != board { choices.push(Board { first: second, second: first }) }
    options = options.flat_map(option => choices.map(choice => Lineup {
      ..option,
      boards: option.boards + [choice],
    }))
  }

  options
}
