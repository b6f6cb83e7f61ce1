import random
import ./helpers { club_of, lineup_of, play, random_club }
import ./model

// Ann has 2 points and went first twice. Bo has ½ and went second twice. Cy has 1 and went first
// and then second, and Dee has ½ and did the opposite. Ed has just arrived.
fn after_two_rounds() -> Field {
  var club = club_of(4)
  play(edit club, [(0, 1, :first_won), (2, 3, :first_won)])
  play(edit club, [(0, 2, :first_won), (3, 1, :draw)])
  _ = club.add_player("Ed")
  Field.for_next_round(club)
}

fn penalties(first: PlayerId, second: PlayerId) -> List<Int> {
  board_charges(after_two_rounds(), Board { first, second }).map(charge => charge.penalty())
}

test "the field has the active players, leader first" {
  var club = club_of(4)
  play(edit club, [(0, 1, :draw), (2, 3, :second_won)])
  club.set_active(0, false)
  expect Field.for_next_round(club).players == [3, 1, 2]
}

test "a board pays for its score gap, its sides and its earlier meetings" {
  expect penalties(0, 3) == [900, 240, 20, 0]
  expect penalties(3, 0) == [900, 0, 20, 0]
  expect penalties(0, 1) == [900, 480, 40, 2000]
  expect penalties(1, 0) == [900, 0, 0, 2000]
  expect penalties(1, 4) == [100, 0, 0, 0]
}

test "a bye is cheapest for a low scorer who has already played" {
  expect [0, 1, 2, 4].map(id => bye_penalty(after_two_rounds(), Size(id))) == [1600, 100, 400, 2000]
  expect lineup_penalty(after_two_rounds(), lineup_of([(3, 0), (1, 4)], bye: 2)) == 1420
}

test "each forfeit win adds to the penalty for a bye, but isn't a bye" {
  var club = club_of(2)
  play(edit club, [(0, 1, :second_won)])
  play(edit club, [(0, 1, :first_by_forfeit)])
  play(edit club, [(1, 0, :second_by_forfeit)])
  field = Field.for_next_round(club)
  expect bye_charges(field, 0).map(charge => charge.penalty()) == [400, 0, 4000]
  expect bye_penalty(field, 1) == 0 and field.count_byes(0) == 0
}

test "the player who is further out of balance gets the side that they're due" {
  field = after_two_rounds()
  expect with_best_sides(field, Board { first: 0, second: 3 }) == Board { first: 3, second: 0 }
  expect with_best_sides(field, Board { first: 3, second: 0 }) == Board { first: 3, second: 0 }
}

test "the sides that keep the side limit are the better ones, even if they cost more" {
  // Ann was second twice and then first twice. Cy was first twice and then second.
  var club = club_of(4)
  play(edit club, [(1, 0, :draw), (2, 3, :both_absent)])
  play(edit club, [(1, 0, :draw), (2, 3, :draw)])
  play(edit club, [(0, 1, :draw), (2, 3, :draw)])
  play(edit club, [(0, 1, :draw), (3, 2, :draw)])
  field = Field.for_next_round(club)
  (cheaper, better) = (Board { first: 0, second: 2 }, Board { first: 2, second: 0 })
  expect board_penalty(field, cheaper) < board_penalty(field, better)
  expect with_best_sides(field, each(cheaper, better)) == better
}

test "when both are due the same side, the one who is given first gets it" {
  var club = club_of(4)
  play(edit club, [(0, 1, :draw), (2, 3, :draw)])
  field = Field.for_next_round(club)
  expect with_best_sides(field, Board { first: 0, second: 2 }) == Board { first: 2, second: 0 }
  expect with_best_sides(field, Board { first: 1, second: 3 }) == Board { first: 1, second: 3 }
}

test "a lineup's penalty is the model's, whatever has been played" {
  var rng = random.new(9)
  for _ in 0..200 {
    club = random_club(edit rng)
    (field, forms) = (Field.for_next_round(club), model.forms(club))
    for lineup in model.every_lineup(model.to_pair(club)) {
      expect lineup_penalty(field, lineup) == model.penalty(forms, lineup)
    }
  }
}
