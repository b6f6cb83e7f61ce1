// Ranks the players. Nothing here is stored, so a corrected result can't leave a stale score.
import ./history { HalfPoints, History }
import ./lineup { PlayerId }
import ./scoring
import ./tournament { Round, Tournament }

// Half of a score in half points is a whole number of these.
pub type QuarterPoints = Int

pub data Standing {
  player: PlayerId,
  history: History,
  score: HalfPoints,
  // The sum of the opponents' scores.
  buchholz: HalfPoints,
  // The scores of the opponents that were beaten, plus half the scores of those that drew.
  sonneborn_berger: QuarterPoints,
  // Players who are level on the score and on every tiebreak share a place.
  place: Size = 1,
}

// A smaller key ranks higher.
fn Standing.rank_key(self) -> (Int, Int, Int, Int) {
  (-@score, -@buchholz, -@sonneborn_berger, -@history.count_of(:won))
}

pub spec fn Standing.merit(self) -> (Int, Int, Int, Int) {
  (@score, @buchholz, @sonneborn_berger, @history.games.count(game => game.verdict == :won))
}

// Each player has one row, with the figures that the rounds give them.
pub spec fn are_figured(rows: [Standing], player_count: Int, rounds: [Round]) -> Bool {
  is_permutation(rows.map(row => Int(row.player)), range_list(0, player_count))
    and every row in rows { row.merit() == scoring.merit_of(rounds, row.player) }
}

pub spec fn are_in_order(rows: [Standing]) -> Bool {
  every below in 0..rows.size {
    every above in 0..below { rows[above].merit() >= rows[below].merit() }
  }
}

// A place is one more than the number of players who are ahead.
pub spec fn are_placed(rows: [Standing]) -> Bool {
  every row in rows {
    row.place == 1 + rows.count(other => other.merit() > row.merit())
  }
}

pub spec fn are_right(rows: [Standing], tournament: Tournament) -> Bool {
  are_figured(rows, tournament.players.size, tournament.rounds)
    and are_in_order(rows)
    and are_placed(rows)
}

// Lists every player, withdrawn or not, from the leader down.
pub fn rank(tournament: Tournament) -> List<Standing> {
  claim are_right(result, tournament)

  var rows = unranked(tournament)
  rows.sort_by(row => row.rank_key())
  prove are_figured(rows, tournament.players.size, tournament.rounds)
  assign_places(edit rows)
  rows
}

fn unranked(tournament: Tournament) -> List<Standing> {
  claim result.size == tournament.players.size and every id, row in result {
    row.player == id and row.place == 1 and row.merit() == scoring.merit_of(tournament.rounds, id)
  }

  rounds = tournament.rounds
  histories = List.filled_by(tournament.players.size, id => History.of(id, rounds))
  scores = histories.map(history => history.score())
  prove every id, score in scores { score == scoring.score_of(rounds, id) }
  var rows = List<Standing>()
  for player, history in histories {
    invariant rows.size == player and every id, row in rows {
      row.player == id and row.place == 1 and row.merit() == scoring.merit_of(rounds, id)
    }

    finished = history.games.filter(game => game.verdict != :pending)
    buchholz = finished.sum(game => scores[game.opponent])
    sonneborn_berger = finished.sum(game => game.verdict.score * scores[game.opponent])
    prove buchholz == finished.sum(game => scoring.score_of(rounds, game.opponent))
    prove buchholz == scoring.buchholz_of(rounds, player)
    prove sonneborn_berger == finished.sum(game => scoring.credit_for(rounds, game.appearance()))
    prove sonneborn_berger == scoring.sonneborn_berger_of(rounds, player)
    prove history.games.count(game => game.verdict == :won) == scoring.wins_of(rounds, player)
    rows.push(Standing { player, history, score: scores[player], buchholz, sonneborn_berger })
  }

  rows
}

fn assign_places(edit rows: List<Standing>) {
  proved require are_in_order(rows) and every row in rows { row.place == 1 }
  claim are_placed(rows)
  claim rows.size == (old rows).size and every at, row in rows {
    row.player == (old rows)[at].player and row.merit() == (old rows)[at].merit()
  }

  for at in 1..rows.size {
    invariant rows.size == (old rows).size and every i, row in rows {
      row.player == (old rows)[i].player and row.merit() == (old rows)[i].merit()
    }

    invariant every row in rows[..min(at, rows.size)] {
      row.place == 1 + (old rows).count(other => other.merit() > row.merit())
    }

    is_level = rows[at].rank_key() == rows[at - 1].rank_key()
    rows[at].place = if is_level { rows[at - 1].place } else { at + 1 }
  }
}

pub fn points_text(score: HalfPoints) -> Text { quarters_text(2 * score) }

pub fn quarters_text(score: QuarterPoints) -> Text {
  require score >= 0

  fraction = ["", "¼", "½", "¾"][score % 4]
  if 0 < score < 4 { fraction } else { "{score / 4}{fraction}" }
}
