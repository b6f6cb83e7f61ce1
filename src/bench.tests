// A desk that tests can type into and read, with no terminal.
import extra/term_ui as ui
import extra/tui
import ./app { App }
import ./helpers { club_of }
import ./lineup { Lineup }
import ./storage
import ./tournament { Outcome, Tournament }
import ./view

pub const escape = "\x1b"
pub const up = "\x1b[A"
pub const down = "\x1b[B"
pub const right = "\x1b[C"
pub const left = "\x1b[D"
pub const page_down = "\x1b[6~"

// What a terminal sends for a paste.
pub fn pasted(text: Str) -> Text { "\x1b[200~{text}\x1b[201~" }

// The result that a key enters on the boards.
pub table outcome_for(key: Str) -> Outcome? {
  "1"  => :first_won
  "2"  => :second_won
  "d"  => :draw
  else => none
}

pub data Bench {
  desk: App,
  session: ui.Session,
  frame: tui.Frame = tui.Frame.new((0, 0)),
  rows: List<Text> = [],
}

pub fn Bench.new(club: Tournament, size: (Int, Int) = (80, 24)) -> Bench {
  storage.save("club.json", Tournament.new(), club)
  Bench { desk: App.new("club.json", club), session: ui.Session.new(size) }
}

// A new desk on the same file, as after the old one was killed.
pub fn Bench.reopened() -> Bench {
  Bench { desk: App.new("club.json", storage.load("club.json")), session: ui.Session.new((80, 24)) }
}

// A desk on a new file, into which these players have been typed.
pub fn desk_with(names: Str) -> Bench {
  var bench = Bench.new(club_of(0))
  _ = bench.press("a{names.replace(" ", "\r")}\r" + escape)
  bench
}

// Ann–Bo and Cy–Dee are confirmed. Ann has won, and her board is selected.
pub fn after_a_win() -> Bench {
  var bench = Bench.new(club_of(4))
  expect bench.press("pc\r1").contains("Saved: Ann beat Bo.")
  bench
}

// Types the keys, and returns the screen with each run of spaces squeezed to one. An Esc is
// always a key of its own here, as if there were a pause after it.
pub fn Bench.press(edit self, keys: Str) -> Text {
  @session.send_keys(keys, uses_alt: false)
  @frame =
    @session.render((edit provider) => with ui.View = edit provider { view.show(edit @desk) })
  @rows = @frame.text().replace("\u{a0}", " ").lines().map(line => "{line}")
  @rows.map(row => squeezed(row)).join("\n")
}

// The lineup of the round on the screen.
pub fn Bench.lineup(self) -> Lineup { (@desk.sheet() else panic("there's no round")).lineup }

// The lines inside the panel or dialog whose title starts like this, leaving out blank ones.
pub fn Bench.inside(self, title: Str) -> List<Text>? {
  top = try @rows.find_where(row => row.contains("╭ {title}"))
  (before, after) = @rows[top].cut_text("╭ {title}")
  start = before.char_count()
  end = start + "╭ {title}".char_count() + try (try after).char_list().find('╮')
  var lines = List<Text>()
  for row in @rows[top + 1..] {
    chars = row.char_list()
    if chars[start] == '╰' { break }
    line = squeezed(chars[start + 1..end].map(char => "{char}").join(""))
    if not line.is_empty() { lines.push(line) }
  }

  lines
}

// The same lines as one text, so that it doesn't matter where they break.
pub fn Bench.words_in(self, title: Str) -> Text {
  (@inside(title) else panic("{title} isn't on the screen")).join(" ")
}

// Each different line of a dialog, in the order that paging down to its end shows them. Its keys
// are left out. They have to say how to scroll whenever there's more to see.
pub fn Bench.read_through(edit self, title: Str) -> List<Text> {
  var lines = List<Text>(), screen = @press("")
  loop {
    page = @inside(title) else panic("{title} isn't on the screen")
    for line in page[..page.size - 1] {
      words = line.trim_suffix("┃").trim()
      if not words.is_empty() { lines.push_unique(words) }
    }

    if replace(edit screen, @press(page_down)) == screen { return lines }
    expect page.last() == "↑↓ PgUp PgDn scroll Esc close"
  }
}

// The rows of a panel, without its headings.
fn rows_in(edit bench: Bench, title: Str) -> List<Text> {
  _ = bench.press("")
  copy (bench.inside(title) else panic("{title} isn't on the screen"))[1..]
}

pub fn standings(edit bench: Bench) -> List<Text> { rows_in(edit bench, "Standings") }
pub fn boards(edit bench: Bench) -> List<Text> { rows_in(edit bench, "Round") }

pub fn standings_on_reopening() -> List<Text> {
  var bench = Bench.reopened()
  standings(edit bench)
}

// The rows of the standings whose players are marked as away.
pub fn marked(rows: [Text]) -> List<Text> { rows.filter(row => row.contains("(away)")) }

// Goes to the standings, and selects this player there.
pub fn choose(edit bench: Bench, name: Str) {
  _ = bench.press("")
  if bench.session.focused_name() == "boards" { _ = bench.press("\t") }
  rank = standings(edit bench).find_where(row => row.contains(" {name} ")) else panic("no {name}")
  _ = bench.press(up.repeat(9) + down.repeat(rank))
}

// What w says about the selected row.
pub fn why(edit bench: Bench) -> Text {
  _ = bench.press("w")
  words = bench.words_in("Why")
  _ = bench.press(escape)
  words
}

fn squeezed(line: Str) -> Text { line.words().list().join(" ") }
