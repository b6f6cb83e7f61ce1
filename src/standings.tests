import random
import ./helpers { club_of, play, random_club, random_outcome }
import ./model { TableRow }

// Each row is the place, the name, the score, Buchholz and Sonneborn-Berger.
fn table_of(club: Tournament) -> List<Text> {
  rank(club).map(row => {
    tiebreaks = "{points_text(row.buchholz)} {quarters_text(row.sonneborn_berger)}"
    "{row.place} {club.players[row.player].name} {points_text(row.score)} {tiebreaks}"
  })
}

test "before any game, everyone shares first place" {
  expect table_of(club_of(0)).is_empty()
  expect table_of(club_of(2)) == ["1 Ann 0 0 0", "1 Bo 0 0 0"]
}

test "a bye is a point, and a game with no result counts for nothing yet" {
  var club = club_of(3)
  play(edit club, [(0, 1, :draw)], bye: 2)
  play(edit club, [(2, 0, none)], bye: 1)
  expect table_of(club) == ["1 Bo 1½ ½ ¼", "2 Cy 1 0 0", "3 Ann ½ 1½ ¾"]
}

test "Buchholz breaks a tie on points" {
  var club = club_of(6)
  play(edit club, [(0, 1, :first_won), (2, 3, :first_won), (4, 5, :draw)])
  play(edit club, [(2, 0, :draw), (3, 4, :first_won), (5, 1, :first_won)])
  expect table_of(club)[..3] == ["1 Cy 1½ 2½ 1¾", "2 Ann 1½ 1½ ¾", "3 Flo 1½ ½ ¼"]
}

test "Sonneborn-Berger breaks a tie on Buchholz" {
  var club = club_of(4)
  play(edit club, [(0, 1, :second_won), (2, 3, :second_won)])
  play(edit club, [(2, 0, :second_won), (1, 3, :second_won)])
  play(edit club, [(0, 3, :first_won), (1, 2, :second_won)])
  expect table_of(club) == ["1 Ann 2 4 3", "2 Dee 2 4 2", "3 Bo 1 5 2", "4 Cy 1 5 1"]
}

test "a game won counts for more than a bye when all else is level" {
  var club = club_of(3)
  play(edit club, [(1, 2, :first_won)], bye: 0)
  expect table_of(club) == ["1 Bo 1 0 0", "2 Ann 1 0 0", "3 Cy 0 1 0"]
}

test "correcting an old result moves the scores and the tiebreaks" {
  var club = club_of(4)
  play(edit club, [(0, 1, :first_won), (2, 3, :first_won)])
  play(edit club, [(2, 0, :second_won), (1, 3, :draw)])
  expect table_of(club) == ["1 Ann 2 1½ 1½", "2 Cy 1 2½ ½", "3 Bo ½ 2½ ¼", "4 Dee ½ 1½ ¼"]

  club.record(0, 0, :second_won)
  expect table_of(club) == ["1 Bo 1½ 1½ 1¼", "2 Ann 1 2½ 1", "3 Cy 1 1½ ½", "4 Dee ½ 2½ ¾"]
}

test "a forfeit's point counts for the winner's other opponents, and its game for nobody" {
  var club = club_of(4)
  play(edit club, [(0, 1, :second_by_forfeit), (2, 3, :draw)])
  play(edit club, [(2, 1, :first_won), (0, 3, :both_absent)])
  expect table_of(club) == ["1 Cy 1½ 1½ 1¼", "2 Bo 1 1½ 0", "3 Dee ½ 1½ ¾", "4 Ann 0 0 0"]
  expect rank(club).map(row => row.history.count_of(:won)) == [1, 0, 0, 0]
}

test "a round away is ½ once it's confirmed, which only counts in the opponents' tiebreaks" {
  var club = club_of(3)
  play(edit club, [(0, 1, :first_won)], bye: 2)
  club.set_away(1, true)
  expect table_of(club) == ["1 Ann 1 0 0", "2 Cy 1 0 0", "3 Bo 0 1 0"]
  play(edit club, [(2, 0, none)])
  expect table_of(club) == ["1 Ann 1 ½ ½", "2 Cy 1 0 0", "3 Bo ½ 1 0"]
}

fn Standing.as_table_row(self) -> TableRow {
  figures: List<Int> = [@score, @buchholz, @sonneborn_berger, @history.count_of(:won)]
  TableRow { place: @place, player: @player, figures }
}

test "the standings agree with the model, before and after any result is corrected" {
  var rng = random.new(8), deciders = Set<Size?>()
  for _ in 0..300 {
    var club = random_club(edit rng)
    for round in 0..=club.rounds.size {
      expected = model.standings_table(club)
      expect rank(club).map(row => row.as_table_row()) == expected
      for at in 1..expected.size { deciders.add(decider(expected[at - 1], expected[at])) }

      boards = club.rounds.get(round)?.outcomes.size else 0
      if boards > 0 {
        club.record(round, rng.below(boards), random_outcome(edit rng))
      }
    }
  }

  // Each of the four figures has to have decided a place, and some place has to have been shared.
  expect deciders.size == 5
}

fn decider(above: TableRow, below: TableRow) -> Size? {
  for at, figure in above.figures {
    if figure != below.figures[at] { return at }
  }

  none
}
