// The rules on players' names. Players find their boards by name, so no two may read the same.
import unicode

pub table NameError | message: Str {
  blank             | "Type a name first."
  unprintable       | "A name can't contain control characters."
  taken             | "Someone already has that name. Add an initial to tell them apart."
}

// Returns the name as it will be stored, if it's allowed. `taken` has the other names' readings.
pub fn checked(taken: Set<Text>, typed: Str) -> Text {
  name = cleaned(typed)
  if is_blank(name) { fail NameError.blank }
  if is_unprintable(name) { fail NameError.unprintable }
  if taken.has(reading_of(name)) { fail NameError.taken }
  name
}

// The name without the spaces around it, or the direction marks that come unseen with copied text.
pub fn cleaned(typed: Str) -> Text {
  var name = ""
  for char in typed.chars {
    if not is_direction_mark(char) { name.push_char(char) }
  }

  unicode.trim(name)
}

fn is_direction_mark(char: Char) -> Bool {
  char is '\u{61c}' | '\u{200e}' | '\u{200f}' | '\u{202a}'..='\u{202e}' | '\u{2066}'..='\u{2069}'
}

pub fn is_blank(name: Str) -> Bool { reading_of(name).is_empty() }

pub fn is_unprintable(name: Str) -> Bool { name.char_list().any(char => char.is_unsafe_to_print()) }

// The name's words, apart from their case, the spaces between them and whatever isn't drawn.
pub fn reading_of(name: Str) -> Text {
  var drawn = ""
  for char in unicode.name_key(name).chars {
    if not unicode.is_default_ignorable(char) { drawn.push_char(char) }
  }

  unicode.words(drawn).join(" ")
}
