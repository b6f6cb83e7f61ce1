// One round's rows on the screen: its boards, then the bye, and then those who are away.
import ./lineup { Board, Lineup, PlayerId }

pub data Sheet { lineup: read Lineup, away: [PlayerId] }

// A board's row is also its position in the lineup and among the round's outcomes.
pub type Row = board(Board) | bye(PlayerId) | away(PlayerId)

pub fn Sheet.row_count(self) -> Size { @first_away_row() + @away.size }

// Rows are counted from 0.
pub fn Sheet.row(self, at: Size) -> Row? {
  if @lineup.boards.get(at) is some(board) { return :board(board) }
  if at < @first_away_row() { return :bye(@lineup.player_at(:bye)) }
  :away(try @away.get(at - @first_away_row()))
}

fn Sheet.first_away_row(self) -> Size { @lineup.boards.size + Int(@lineup.bye is not none) }

test "the boards come first, then any bye, and then those who are away" {
  board = Board { first: 2, second: 0 }
  (bye, middle): (PlayerId?, List<Row>) = each((none, []), (5, [:bye(5)]))
  lineup = Lineup { boards: [board], bye }
  away: List<PlayerId> = [1, 3]
  sheet = Sheet { lineup, away }
  rows = List.filled_by(sheet.row_count(), at => sheet.row(at) else panic("it's a row"))
  expect rows == [Row.board(board)] + middle + [Row.away(1), Row.away(3)]
  expect sheet.row(sheet.row_count()) is none
}
