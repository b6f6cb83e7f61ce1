// Ranks the players. Nothing here is stored, so a corrected result can't leave a stale score.
import ./history { HalfPoints, History }
import ./lineup { PlayerId }
import ./tournament { Tournament }

// Half of a score in half points is a whole number of these.
pub type QuarterPoints = Int

pub data Standing {
  player: PlayerId,
  history: History,
  score: HalfPoints,
  // The sum of the opponents' scores.
  buchholz: HalfPoints,
  // The scores of the opponents that were beaten, plus half the scores of those that drew.
  sonneborn_berger: QuarterPoints,
  // Players who are level on the score and on every tiebreak share a place.
  place: Size = 1,
}

// A smaller key ranks higher.
fn Standing.rank_key(self) -> (Int, Int, Int, Int) {
  (-@score, -@buchholz, -@sonneborn_berger, -@history.count_of(:won))
}

// Lists every player, withdrawn or not, from the leader down.
pub fn rank(tournament: Tournament) -> List<Standing> {
  histories = List.filled_by(tournament.players.size, id => History.of(id, tournament.rounds))
  scores = histories.map(history => history.score())
  var rows = List<Standing>()
  for player, history in histories {
    finished = history.games.filter(game => game.verdict != :pending)
    rows.push(Standing {
      player,
      history,
      score: scores[player],
      buchholz: finished.sum(game => scores[game.opponent]),
      sonneborn_berger: finished.sum(game => game.verdict.score * scores[game.opponent]),
    })
  }

  rows.sort_by(row => row.rank_key())
  for at in 1..rows.size {
    is_level = rows[at].rank_key() == rows[at - 1].rank_key()
    rows[at].place = if is_level { rows[at - 1].place } else { at + 1 }
  }

  rows
}

pub fn points_text(score: HalfPoints) -> Text { quarters_text(2 * score) }

pub fn quarters_text(score: QuarterPoints) -> Text {
  require score >= 0

  fraction = ["", "¼", "½", "¾"][score % 4]
  if 0 < score < 4 { fraction } else { "{score / 4}{fraction}" }
}
