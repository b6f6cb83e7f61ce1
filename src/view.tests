// These tests type into the view, with no terminal.
import ./helpers { club_of, play }
import ./tournament { Tournament }

const down = "\x1b[B"
const right = "\x1b[C"
const left = "\x1b[D"

type Bench { desk: App, session: ui.Session }

fn Bench.new(club: Tournament, size: (Int, Int) = (80, 24)) -> Bench {
  Bench { desk: App.new(club), session: ui.Session.new(size) }
}

// Types the keys, and returns the screen with each run of spaces squeezed to one.
fn Bench.press(edit self, keys: Str) -> Text {
  @session.send_keys(keys, uses_alt: false)
  frame = @session.render((edit provider) => with ui.View = edit provider { show(edit @desk) })
  frame.text().replace("\u{a0}", " ").lines().map(line => line.words().list().join(" ")).join("\n")
}

fn two_rounds_in() -> Tournament {
  var club = club_of(5)
  play(edit club, [(0, 1, :first_won), (2, 3, :draw)], bye: 4)
  play(edit club, [(4, 0, :second_won), (1, 2, none)], bye: 3)
  club
}

test "the desk opens on the latest round, beside the standings" {
  var bench = Bench.new(two_rounds_in())
  screen = bench.press("")
  expect screen.contains("Round 2 of 2: 1 result to come")
  expect screen.contains("1 Ed 0–1 Ann")
    and screen.contains("2 Bo · Cy")
    and screen.contains("Di bye")
  expect screen.contains("1 Ann 2 1 1 2") and screen.contains("2 Di 1½ ½ ¼ 0")
}

test "the arrows go through the rounds, and stop at each end" {
  var bench = Bench.new(two_rounds_in())
  expect bench.press(left + left).contains("Round 1 of 2: all results in")
  expect bench.press("").contains("2 Cy ½–½ Di")
  expect bench.press(right + right).contains("Round 2 of 2")
}

test "a screen of any size can be drawn" (columns: u8, rows: u8) {
  var bench = Bench.new(two_rounds_in(), (Int(columns), Int(rows)))
  _ = bench.press(down)
}
