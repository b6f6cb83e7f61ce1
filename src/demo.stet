// A made-up club to try the desk on. It's played out by the desk's own pairing, so every board has
// real reasons behind it.
import random
import ./damage
import ./draft { Draft }
import ./tournament { Outcome, Tournament }

// Each has a strength, which only decides the made-up results.
const members = [
  ("Mara Quill", 8),
  ("Tobias Fenn", 4),
  ("Priya Oakes", 9),
  ("Jun Hartley", 5),
  ("Odile Marsh", 7),
  ("Sam Okoro", 6),
  ("Inés Calder", 3),
  ("Wilf Barrow", 2),
  ("Noor Ashby", 7),
  ("Felix Thorn", 5),
  ("Greta Lund", 4),
  ("Kofi Reed", 8),
  ("Hana Pike", 3),
]

const latecomer = ("Leo Vance", 6)
const early_leaver = 7
const rounds = 3
const games_still_playing = 2

// Someone arrives for round 2, someone leaves after it, and round 3 is nearly over.
pub fn club() -> Tournament {
  var club = Tournament.new(), rng = random.new(7)
  for (name, _) in members { _ = club.add_player(name) }

  for round in 0..rounds {
    if round == 1 { _ = club.add_player(latecomer.0) }
    if round == 2 { club.set_active(early_leaver, false) }
    draft = Draft.new(club)
    draft.confirm(edit club)
    for at, board in draft.lineup.boards {
      if round == rounds - 1 and at < games_still_playing { continue }
      club.record(round, at, result_for(strength(board.first) - strength(board.second), edit rng))
    }
  }

  club
}

fn strength(player: Size) -> Int {
  if player < members.size { members[player].1 } else { latecomer.1 }
}

fn result_for(advantage: Int, edit rng: random.Rng) -> Outcome {
  margin = advantage + rng.below(9) - 4
  if margin > 1 { :first_won } else if margin < -1 { :second_won } else { :draw }
}

test "the club has a latecomer, a withdrawal, a draw and two results to enter" {
  made = club()
  expect damage.find(made) is none
  expect made.rounds.map(round => round.lineup.players().size) == [13, 14, 13]
  expect made.rounds.map(round => round.missing_results()) == [0, 0, 2]
  expect made.rounds[0].outcomes.has(:draw)
}
