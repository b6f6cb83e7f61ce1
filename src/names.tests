import random
import ./helpers { club_of, direction_marks }

test "a name is trimmed, and can't be blank, unprintable or someone else's" {
  var club = club_of(2)
  expect club.add_player("  Zoë ") == 2 and club.players[2].name == "Zoë"
  expect club.add_player(" ") fails NameError.blank
  expect club.add_player("a\x1b[2J") fails NameError.unprintable
  expect club.add_player("ZOË") fails NameError.taken
  expect club.rename(0, "bo") fails NameError.taken
  expect club.players.map(player => player.name) == ["Ann", "Bo", "Zoë"]
}

test "a pasted name can't pass for blank or for someone else's" {
  var club = club_of(0)
  _ = club.add_player("Ann Lee")
  expect club.add_player("Ann\u{a0}Lee") fails NameError.taken
  expect club.add_player("\u{feff}Ann Lee") fails NameError.taken
  expect club.add_player("\u{200b}") fails NameError.blank
}

const spaces: List<Text> = [" ", "  ", "\u{a0}", "\u{202f}", "\u{3000}", " \u{200b} "]

const unseen: List<Text> = [
  "",
  "",
  "\u{200b}",
  "\u{200d}",
  "\u{2060}",
  "\u{feff}",
  "\u{ad}",
  "\u{3164}",
]

// Spells the words with any spaces around them, and anything unseen between their letters.
fn disguised(words: [Text], edit rng: random.Rng) -> Text {
  var name = unseen[rng.below(unseen.size)]
  for word in words {
    for letter in word.chars { name.add("{letter}{unseen[rng.below(unseen.size)]}") }
    name.add(spaces[rng.below(spaces.size)])
  }

  name
}

test "a name is refused exactly when it reads as nothing, or as someone else's" {
  readings: List<List<Text>> = [
    [],
    ["Eve"],
    ["Eve", "Lee"],
    ["EveLee"],
    ["Eve", "Lée"],
    ["李", "安"],
  ]
  var rng = random.new(3)
  for _ in 0..300 {
    var club = club_of(1)
    (first, second) = (readings[1 + rng.below(5)], readings[rng.below(6)])
    _ = club.add_player(disguised(first, edit rng))
    typed = disguised(second, edit rng)
    if second.is_empty() or second == first {
      problem: NameError = if second.is_empty() { :blank } else { :taken }
      expect club.add_player(typed) fails problem
      expect club.rename(0, typed) fails problem
    } else {
      expect club.add_player(typed) == 2
    }
  }
}

test "a player can change the spelling of their own name" {
  var club = club_of(2)
  club.rename(0, "ANN")
  expect club.players[0].name == "ANN"
}

test "each direction mark is dropped, and no character near one is" {
  for code in 0..0x2100 {
    char = Char.of(u32(code)) else panic("these are all characters")
    var club = club_of(0)
    if direction_marks.contains("{char}") {
      expect club.add_player("{char} A{char}b {char}") == 0 and club.players[0].name == "Ab"
    } else if char.is_unsafe_to_print() {
      expect club.add_player("A{char}b") fails NameError.unprintable
    } else {
      expect club.add_player("A{char}b") == 0 and club.players[0].name == "A{char}b"
    }
  }
}
