// Reads the boards and the standings off a frame, as someone in the room would.
import unicode
import extra/tui { Frame }
import ./lineup { Lineup, PlayerId }
import ./tournament { Player, Tournament }

// What a row has under one heading, line by line.
pub data Cell { lines: List<Text> = [], width: Size }

// One board, the bye, someone who's away or one player. The first cell is its number.
pub data Row { cells: List<Cell>, is_selected: Bool }

// The rows that begin in view. The last may go on out of sight.
pub fn boards(frame: Frame) -> List<Row> { rows_of(frame, panel: 0) }
pub fn standings(frame: Frame) -> List<Row> { rows_of(frame, panel: 1) }

pub fn selected(rows: [Row]) -> Row {
  expect rows.count(row => row.is_selected) == 1
  rows.first_where(row => row.is_selected) else panic("one is selected")
}

pub fn Row.height(self) -> Size { @cells.map(cell => cell.lines.size).max() else 0 }

// True if this has the number and the players of the lineup's board `at`, or else of its bye.
pub fn Row.seats(self, club: Tournament, lineup: Lineup, at: Size, picked: PlayerId?) -> Bool {
  board = lineup.boards.get(at)
  seats = [(1, board?.first else lineup.bye), (3, board?.second)]
  @cells[0].shows(if board is none { "" } else { "{at + 1}" }) and seats.all(((column, seat)) => {
    player = seat else return @cells[column].shows("")
    @cells[column].names(club.players[player].name, mark: if picked == player { "▸" } else { "" })
  })
}

// True if this lists the player as away for the round.
pub fn Row.excuses(self, player: Player) -> Bool {
  @cells[0].shows("") and @cells[1].names(player.name) and @cells[2].shows("away")
}

// True if this has the player's name, and says whether they're out or away.
pub fn Row.lists(self, player: Player, is_away: Bool) -> Bool {
  mark = if not player.is_active { "(out) " } else if is_away { "(away) " } else { "" }
  @cells[1].names(player.name, mark)
}

// True if the cell has all of the text and nothing else: on one line if it fits there, and
// otherwise on several that a bracket joins.
pub fn Cell.shows(self, text: Str) -> Bool {
  if text.is_empty() { return @lines.is_empty() }
  if tui.display_width(text) <= @width { return @lines == [text] }

  var rest = text
  for at, line in @lines {
    bracket = if at == 0 { "┌" } else if at + 1 < @lines.size { "│" } else { "└" }
    piece = line.strip_prefix(bracket) else return false
    rest = unicode.trim(rest.strip_prefix(unicode.trim(piece)) else return false)
  }

  rest.is_empty()
}

// Like `shows`, for a name after its mark. Only one of over 40 columns may be cut, if it doesn't
// fit.
fn Cell.names(self, name: Str, mark: Str = "") -> Bool {
  whole = "{mark}{name}"
  if tui.display_width(name) <= 40 or tui.display_width(whole) <= @width { return @shows(whole) }

  // The cut leaves 38 columns or more, since a wide character may not fit before the ellipsis.
  widths = List.filled_by(max(@width - 38, 3), at => Size(38 + at + tui.display_width(mark)))
  widths.any(width => @shows(tui.truncate(whole, width + 1)))
}

// One column of one line. The second column of a wide character is empty.
data Spot { text: Text, is_selected: Bool }

fn spots_of(runs: [tui.Run]) -> List<Spot> {
  var spots = List<Spot>()
  for run in runs {
    is_selected = run.style.reverse or run.style.underline
    for letter in unicode.graphemes(run.text) {
      spots.push(Spot { text: letter, is_selected })
      for _ in 1..tui.display_width(letter) { spots.push(Spot { text: "", is_selected }) }
    }
  }

  spots
}

fn text_of(spots: [Spot]) -> Text { unicode.trim(spots.map(spot => spot.text).join("")) }

fn positions(line: [Spot], f: fn(Size) -> Bool) -> List<Size> {
  List.filled_by(line.size, at => Size(at)).filter(at => f(at))
}

// The lines inside a panel's border, without the column that's kept for a scrollbar.
fn panel_lines(frame: Frame, panel: Size) -> List<List<Spot>> {
  lines = frame.runs().map(runs => spots_of(runs))
  top = lines[1]
  start = positions(top, at => top[at].text == "╭")[panel]
  end = positions(top, at => top[at].text == "╮")[panel]
  bottom = lines.find_where(line => line.first()?.text == "╰") else panic("the panel has no end")
  lines[2..bottom].map(line => copy line[start + 1..end - 1])
}

fn rows_of(frame: Frame, panel: Size) -> List<Row> {
  lines = panel_lines(frame, panel)
  headings = lines.first() else return []

  // A column begins at its heading, or at the edge for the numbers, and one space comes before it.
  var starts = positions(headings, at => {
    headings[at].text != " " and (at == 0 or headings[at - 1].text == " ")
  })

  starts[0] = 0
  starts.push(headings.size + 1)

  var rows = List<Row>()
  for line in lines[1..] {
    parts = List.filled_by(starts.size - 1, at => copy line[starts[at]..starts[at + 1] - 1])
    if not text_of(parts[0]).is_empty() or text_of(parts[2]) is "bye" | "away" {
      cells = parts.map(part => Cell { width: part.size })
      rows.push(Row { cells, is_selected: line[0].is_selected })
    }

    if rows.is_empty() or text_of(line).is_empty() { continue }
    edit row = rows[rows.size - 1]
    expect line[0].is_selected == row.is_selected
    for at, part in parts {
      if not text_of(part).is_empty() { row.cells[at].lines.push(text_of(part)) }
    }
  }

  rows
}
