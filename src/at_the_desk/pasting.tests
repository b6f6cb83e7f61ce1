// These tests paste into the dialogs that ask for a name.
import system { FakeDisk, FakeLog }
import /src/bench { Bench, down, escape, pasted }
import /src/helpers { club_named, club_of, direction_marks }
import /src/storage

with Fs, Disk, FileInfo, FileControl = FakeDisk.new(), Log = FakeLog.new()

fn saved_names() -> List<Text> { storage.load("club.json").players.map(player => player.name) }

test "a pasted list is shown, and Enter adds it or Esc doesn't, leaving what was typed" {
  var bench = Bench.new(club_of(0))
  _ = bench.press("aDee" + pasted("Ann Lee\r\n\r\n  Bo Chen  \r\nCy Diaz\r\n"))
  shown = bench.words_in("Add 3 players?")
  expect shown.contains("3 names") and shown.contains("1 Ann Lee 3 Bo Chen 4 Cy Diaz")
  expect saved_names().is_empty()

  key = each("\r", escape)
  _ = bench.press(key)
  expect saved_names() == if key == escape { [] } else { ["Ann Lee", "Bo Chen", "Cy Diaz"] }
  expect bench.inside("Add players")?.first() == "Dee"
}

test "a list that repeats a player or a line is refused, by that line's number" {
  var bench = Bench.new(club_named(["Ann Lee"]))
  list = each("Bo Chen\n\nann  lee", "Bo Chen\nCy Diaz\nBO CHEN")
  expect bench.press("aDee" + pasted(list)).contains("Line 3: Someone already has that name.")
  expect bench.press("\r").contains("Line 3: Someone already has that name.")
  expect saved_names() == ["Ann Lee"]
}

test "a list's direction marks are dropped, and the rules on names then apply" {
  var bench = Bench.new(club_named(["Ann"]))
  _ = bench.press("a" + pasted("\u{200e}Gus\n\u{2068}Hal\u{2069}") + "\r")
  expect saved_names() == ["Ann", "Gus", "Hal"]

  expect bench.press(pasted("\u{200e}Ann\nIvy") + "\r")
    .contains("Line 1: Someone already has that name.")
  expect bench.press(pasted("J\x07o\nIvy") + "\r").contains("Line 1: A name can't contain control")
  expect saved_names() == ["Ann", "Gus", "Hal"]
}

test "a list pairs a waiting round afresh" {
  var bench = Bench.new(club_of(4))
  _ = bench.press("p12a" + pasted("Ed\rFlo\rGus") + "\r")
  said = bench.words_in("Add players")
  expect said.contains("Round 1 is paired afresh, without your swaps.")
  lineup = bench.lineup()
  expect lineup.boards.size == 3 and lineup.players().sorted() == [0, 1, 2, 3, 4, 5, 6]
}

test "a list can't be a player's new name" {
  var bench = Bench.new(club_named(["Ann Lee"]))
  file = Fs.files["club.json"]
  expect bench.press("n" + pasted("Bo Chen\nCy Diaz")).contains("That's a list of 2 names.")
  expect bench.inside("Change a name")?.first() == "Ann Lee" and Fs.files["club.json"] == file
}

test "a paste of one name goes into the field, at the cursor" {
  var bench = Bench.new(club_named(["Ann"]))
  (keys, title) = each(("aAnn", "Add players"), ("n", "Change a name"))
  _ = bench.press(keys + "\x01" + pasted("Jo-" + each("", "\n", "\r", "\r\n", "\n\n")))
  expect bench.inside(title)?.first() == "Jo-Ann"
}

test "a long list can be read to its end, and the cursor is where it was afterward" {
  var bench = Bench.new(club_of(0))
  names = List.filled_by(60, id => "{"W".repeat(38)}{id.zero_pad(2)}")
  screen = bench.press("aee\x01" + pasted(names.join("\n")))
  expect screen.contains("1 {names[0]}") and screen.contains("Enter add them all")
  expect bench.press(down.repeat(60)).contains("60 {names[59]}")
  expect bench.press("\r").contains("Saved: 60 players play from round 1.")
  _ = bench.press("D\r")
  expect saved_names() == names + ["Dee"]
}

test "a list that's waiting is replaced by another, and takes no other text" {
  var bench = Bench.new(club_of(0))
  _ = bench.press("a" + pasted("Ann\nann") + pasted("Bo\nCy") + pasted("Dee") + "q\r")
  expect saved_names() == ["Bo", "Cy"] and bench.desk.typed.is_empty()
  expect bench.press(escape).contains("x withdraw Cy")
}

test "a list that can't be saved adds nobody, and waits to be entered again" {
  var bench = Bench.new(club_of(0))
  room = Fs.free_bytes
  Fs.free_bytes = 0
  expect bench.press("aDee" + pasted("Ann\nBo") + "\r").contains("That change wasn't saved.")
  expect bench.press(escape).contains("0 players") and saved_names().is_empty()

  Fs.free_bytes = room
  _ = bench.press("\r")
  expect saved_names() == ["Ann", "Bo"] and bench.inside("Add players")?.first() == "Dee"
}

test "a list is checked again once the desk has caught up with its file" {
  var bench = Bench.new(club_of(0))
  _ = bench.press("a" + pasted("Ann\nBo"))
  storage.save("club.json", club_of(0), club_named(["Bo"]))
  expect bench.press("\r").contains("The file had changed")
  expect bench.press(escape + "\r").contains("Line 2: Someone already has that name.")
  expect saved_names() == ["Bo"]
}

// `reading` is the same for the lines that name one person.
table Sample | text: Str       | stored: Str    | reading: Str {
  ann        | "ann  LEE"      | "ann  LEE"     | "ann"
  bo         | "Bo Chen"       | "Bo Chen"      | "bo"
  bo_again   | "BO\u{a0}Chen"  | "BO\u{a0}Chen" | "bo"
  cy         | "  Cy Diaz\t"   | "Cy Diaz"      | "cy"
  li         | "\u{3000}李安 " | "李安"         | "li"
  keys       | "q 1"           | "q 1"          | "q"
  columns    | "Ed\t1500"      | ""             | "unprintable"
  empty      | ""              | ""             | ""
  spaces     | " \t\u{a0}"     | ""             | ""
  unseen     | "\u{200b}"      | ""             | ""
}

table Break | text: Str {
  lf        | "\n"
  cr        | "\r"
  crlf      | "\r\n"
}

type Lines = List<(Sample, Break)> where it.size <= 8

fn paste_of(lines: Lines, has_last_break: Bool) -> Text {
  var text = ""
  for at, (sample, ending) in lines {
    text.add(sample.text)
    if at + 1 == lines.size and not has_last_break { break }

    // An LF straight after a CR wouldn't end a line of its own.
    text.add(if text.ends_with("\r") and ending == :lf { "\r\n" } else { ending.text })
  }

  pasted(text)
}

// What the desk has to say about the first line that can't be added.
fn first_fault(lines: Lines, has_ann: Bool) -> Text? {
  for at, (sample, _) in lines {
    if sample.reading.is_empty() { continue }
    if sample == :columns {
      return "Line {at + 1}: A name can't contain control characters."
    }

    is_repeat = lines[..at].any(((earlier, _)) => earlier.reading == sample.reading)
    if is_repeat or (has_ann and sample == :ann) {
      return "Line {at + 1}: Someone already has that name."
    }
  }

  none
}

test "any list adds a player for each name, or nobody, and never reaches the field" (
  lines: Lines,
  has_last_break: Bool,
  has_ann: Bool,
  is_accepted: Bool,
) {
  names =
    lines.filter(((sample, _)) => not sample.reading.is_empty()).map(line => "{line.0.stored}")
  before: List<Text> = if has_ann { ["Ann Lee"] } else { [] }
  var bench = Bench.new(club_named(before))
  _ = bench.press("aDee" + paste_of(lines, has_last_break))
  expect saved_names() == before
  title = "Add {names.size} players?"
  expect (bench.inside(title) is not none) == (names.size >= 2)
  if names.size < 2 { return }

  fault = first_fault(lines, has_ann)
  said = bench.words_in(title)
  expect if fault is some(reason) { said.contains(reason) } else { not said.contains("Line ") }

  _ = bench.press(if is_accepted { "\r" } else { escape })
  expect saved_names() == if is_accepted and fault is none { before + names } else { before }
  if is_accepted and fault is not none { _ = bench.press(escape) }
  expect bench.inside("Add players")?.first() == "Dee"
}

test "no list reaches the field of a name that's being changed" (
  lines: Lines,
  has_last_break: Bool,
) {
  var bench = Bench.new(club_named(["Dee"]))
  count = lines.count(((sample, _)) => not sample.reading.is_empty())
  screen = bench.press("n" + paste_of(lines, has_last_break))
  expect screen.contains("That's a list of {count} names.") == (count >= 2)
  expect count < 2 or bench.desk.typed == "Dee"
}

type Way = typing | pasting | listing | renaming

// Enters a name at a desk that has Ann Lee and Dee. Returns the screen, and the names in the file.
fn after_entering(name: Str, way: Way) -> (Text, List<Text>) {
  _ = Fs.files.swap_remove("club.json")
  var bench = Bench.new(club_named(["Dee", "Ann Lee"]))
  screen = bench.press(match way {
    :typing => "a{name}\r"
    :pasting => "a{pasted(name)}\r"
    :listing => "a{pasted("Gus\n{name}\nHal")}\r"
    :renaming => "n\x15{pasted(name)}\r"
  })

  // Marks stay in the field until it's entered, so they hide an empty one's placeholder.
  (screen.replace("│ Name │", "│ │"), saved_names())
}

test "with direction marks anywhere in it, a name fares just as it does without them" (
  sample: Sample,
  way: Way,
  insertions: [(u8, u8); 3],
) {
  marks = direction_marks.char_list()
  var chars = sample.text.char_list()
  for (at, mark) in insertions {
    chars.insert(at % (chars.size + 1), marks[mark % marks.size])
  }

  marked = chars.map(char => "{char}").join("")
  expect after_entering(marked, way) == after_entering(sample.text, way)
}

test "a name that's only direction marks is blank" {
  (screen, names) = after_entering(direction_marks, each(Way.typing, Way.pasting, Way.renaming))
  expect screen.contains("Type a name first.") and names == ["Dee", "Ann Lee"]
}
