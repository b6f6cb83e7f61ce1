// These tests read names off the boards and the standings.
import random
import system { FakeDisk, FakeLog }
import extra/tui
import /src/bench { Bench, down, escape, left, outcome_for, right, up }
import /src/helpers { club_named, lineup_of }
import /src/model
import /src/reader { Row }
import /src/storage

with Fs, Disk, FileInfo, FileControl = FakeDisk.new(), Log = FakeLog.new()

test "a board tells Alexander Petrov from Alexander Petrova, proposed, confirmed and played" {
  var bench = Bench.new(club_named([]))
  _ = bench.press("aAlexander Petrov\rAlexander Petrova\r" + escape)
  for (keys, middle) in [("p", "0 v 0"), ("c\r", "·"), ("1", "1–0")] {
    expect not bench.press(keys).contains("…")
    cells = reader.selected(reader.boards(bench.frame)).cells
    expect cells[1].shows("Alexander Petrov") and cells[3].shows("Alexander Petrova")
    expect cells[2].shows(middle)
  }
}

test "the standings tell two long names apart, and say which is out" {
  var bench = Bench.new(club_named(["Maria Fernandez-Castellanos", "Maria Fernandez-Castellano"]))
  _ = bench.press("x")
  rows = reader.standings(bench.frame)
  expect rows.size == 2
  expect rows[0].cells[1].shows("(out) Maria Fernandez-Castellanos")
  expect rows[1].cells[1].shows("Maria Fernandez-Castellano")
}

test "(away) doesn't count toward a name's 40 columns" {
  name = each("W".repeat(40), "A Bcdefghijklmnopq R Stuvwxyzabcdefgh Ij")
  var bench = Bench.new(club_named(["Bo", "Cy", name]))
  _ = bench.press(down + down + "hp")
  expect reader.selected(reader.standings(bench.frame)).cells[1].shows("(away) {name}")
  expect reader.boards(bench.frame)[1].cells[1].shows(name)
}

test "Down goes by boards of several lines, and a result goes to the selected one" {
  letters = "abcdefg".char_list()
  names = List.filled_by(41, id => "{"W".repeat(38)}{letters[id / 7]}{letters[id % 7]}")
  var bench = Bench.new(club_named(names))
  _ = bench.press("pc\r" + down.repeat(19))
  lineup = storage.load("club.json").rounds[0].lineup
  board = lineup.boards[19]
  cells = reader.selected(reader.boards(bench.frame)).cells
  expect cells[0].shows("20")
  expect cells[1].shows(names[board.first]) and cells[3].shows(names[board.second])

  _ = bench.press("1")
  round = storage.load("club.json").rounds[0]
  expect round.outcomes[19] == :first_won and round.missing_results() == 19

  _ = bench.press(down)
  bye = reader.selected(reader.boards(bench.frame)).cells
  expect bye[1].shows(names[lineup.player_at(:bye)]) and bye[2].shows("bye")
}

test "16 boards of short names are in view at once, one line each" {
  var bench = Bench.new(club_named(List.filled_by(32, id => "Playerno{id.zero_pad(2)}")))
  _ = bench.press("p")
  expect reader.boards(bench.frame).map(row => row.height()) == List.filled(16, Size(1))
}

test "a name of many lines is whole, below any number of warnings" {
  tall = "A Bcdefghijkl M Nopqrstuvwx Y Zabcdefghi"
  var club = club_named([tall, "Bo"])
  for _ in 0..each(1, 30, 60, 120) { club.add_round(lineup_of([(1, 0)])) }

  var bench = Bench.new(club)
  expect bench.press("p1").contains("No complete pairing without a rematch exists.")
  expect reader.boards(bench.frame).any(row => row.cells[1].shows("▸{tall}"))
  expect reader.standings(bench.frame).any(row => row.cells[1].shows(tall))
}

test "a very long name below the boards doesn't push its opponent's off the screen" {
  opponent = "Maria Fernandez-Castellanos"
  var bench = Bench.new(club_named([opponent, "Ann Lee Bo Chen Cy Diaz ".repeat(25)]))
  _ = bench.press("pc\r1")
  expect reader.boards(bench.frame).any(row => row.cells[1].shows(opponent))
}

const pieces: List<Text> = [
  " ",
  " ",
  "  ",
  "\u{a0}",
  "-",
  ". ",
  "i",
  "Li",
  "Maria",
  "Fernandez",
  "Wolfeschlegel",
  "Zoe\u{308}",
  "李安",
  "🙂",
]

// The id keeps the names apart. Most are 40 columns or fewer, and a few are far longer.
fn drawn_name(id: Size, edit rng: random.Rng) -> Text {
  widths = [8, 13, 14, 20, 30, 40, 40, 40, 41, 70, 600]
  width = widths[rng.below(widths.size)]
  var name = "N", room = width - 3
  for _ in 0..width {
    piece = pieces[rng.below(pieces.size)]
    if tui.display_width(piece) > room { continue }
    name.add(piece)
    room -= tui.display_width(piece)
  }

  name + id.zero_pad(2)
}

fn drawn_size(edit rng: random.Rng) -> (Int, Int) {
  if rng.below(2) == 0 { (80, 24) } else { (80 + rng.below(120), 24 + rng.below(12)) }
}

// Page Up, Page Down, Home, End, the wheel both ways, and a click on each panel.
const jumps =
  "\x1b[5~ \x1b[6~ \x1b[H \x1b[F \x1b[<64;9;9M \x1b[<65;9;9M \x1b[<0;9;11M \x1b[<0;70;8M"

test "whatever the names, the screen and the keys, names are in full and keys act on what's selected" (
  seed: u64,
) {
  var rng = random.new(seed)
  club = club_named(List.filled_by(2 + rng.below(24), id => drawn_name(id, edit rng)))
  var bench = Bench.new(club, drawn_size(edit rng))
  choices =
    "{up} {down} {down} {down} {left} {right} {jumps} \t 1 1 2 d x h p pc\r".split(' ').list()
  _ = bench.press("pc\r")
  for _ in 0..40 {
    keys = rng.choice(choices) else panic("there are keys")
    (before, round) = (bench.desk.tournament, bench.desk.round)
    (row, rank) = read_selection(bench)
    is_on_boards = bench.session.focused_name() == "boards"
    is_confirmed = bench.desk.shown_draft() is none
    _ = bench.press(keys)

    (new_row, new_rank) = read_selection(bench)
    if keys == up or keys == down {
      step = if keys == up { -1 } else { 1 }
      if is_on_boards {
        expect new_row == (row + step).clamp(0, row_count(bench) - 1)
      } else {
        expect new_rank == (rank + step).clamp(0, club.players.size - 1)
      }
    }

    if outcome_for(keys) is some(outcome) {
      var expected = copy before
      if is_on_boards and is_confirmed and row < before.rounds[round].outcomes.size {
        expected.record(round, row, outcome)
      }

      expect storage.load("club.json") == expected
    }

    if rng.below(10) == 0 {
      bench.session.resize(drawn_size(edit rng))
      _ = bench.press("")
    }
  }
}

fn row_count(bench: Bench) -> Size {
  sheet = bench.desk.sheet() else panic("a round is confirmed")
  model.row_count(sheet.lineup, sheet.away)
}

// Checks the names in both panels, and says which board and which rank they show as selected.
fn read_selection(bench: Bench) -> (Size, Size) {
  (desk, club) = (bench.desk, bench.desk.tournament)
  sheet = desk.sheet() else panic("a round is confirmed")
  picked = if desk.shown_draft() is none { none } else { desk.picked }
  (
    find_selected(reader.boards(bench.frame), row_count(bench), (row, at) => {
      if sheet.away.get(at - model.row_count(sheet.lineup, [])) is some(player) {
        return row.excuses(club.players[player])
      }

      row.seats(club, sheet.lineup, at, picked)
    }),
    find_selected(reader.standings(bench.frame), club.players.size, (row, at) => {
      player = desk.standings[at].player
      row.lists(club.players[player], club.is_away(player))
    }),
  )
}

// The selected row has to be whole, and so do the others, apart from the last in view.
fn find_selected(rows: [Row], count: Size, is_item: fn(Row, Size) -> Bool) -> Size {
  chosen = reader.selected(rows)
  item = List.filled_by(count, at => is_item(chosen, at)).find(true)
  expect item is not none
  first = (item else 0) - (rows.find(chosen) else 0)
  for at, row in rows[..rows.size - 1] { expect is_item(row, first + at) }
  item else 0
}
