// A list of names that has been pasted, one to a line.
import ./names
import ./tournament { BadName, Tournament }

// `number` counts from 1, and counts the blank lines too.
pub data Line { number: Size, name: Text }

pub data SignUp {
  // These leave out the blank lines.
  lines: List<Line>,
  // Why the list can't be added, if the desk has found a reason.
  refusal: Text? = none,
}

const line_ends = ascii_set("\r\n")

// A paste is a list if two or more of its lines aren't blank.
pub fn SignUp.from_paste(paste: Str) -> SignUp? {
  var lines = List<Line>()
  for at, line in paste.replace("\r\n", "\n").split_in(line_ends) {
    if not names.is_blank(line) {
      lines.push(Line { number: at + 1, name: names.cleaned(line) })
    }
  }

  if lines.size >= 2 { SignUp { lines } } else { none }
}

// Returns the tournament with everyone on the list in it, or else notes the reason why not.
pub fn SignUp.try_on(edit self, take club: Tournament) -> Tournament? {
  club.add_players(@lines.map(line => line.name)) catch BadName { at, problem } {
    @refusal = "Line {@lines[at].number}: {problem.message}"
    return none
  }

  club
}
