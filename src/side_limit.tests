import random
import ./helpers { before_side_limit, club_of, lineup_of, play, random_club }
import ./model
import ./tournament { Tournament }

// Ann has a round against Bo for each letter. She's first or second in a game with no result yet,
// or else has a bye, is away, or is second in a game that she wins by forfeit (x).
fn club_after(rounds: Str) -> Tournament {
  var club = club_of(2)
  for letter in rounds.chars {
    club.set_away(0, letter == 'a')
    club.set_away(1, letter == 'b')
    match letter {
      'f' => play(edit club, [(0, 1, none)])
      's' => play(edit club, [(1, 0, none)])
      'x' => play(edit club, [(1, 0, :second_by_forfeit)])
      'b' => play(edit club, [], bye: 0)
      else => play(edit club, [], bye: 1)
    }
  }

  club
}

// The sides on which Ann would be over the limit.
fn barred_after(rounds: Str) -> List<Side> {
  field = Field.for_next_round(club_after(rounds))
  Side.all.filter(side => is_over(field, 0, side))
}

test "a third game running on one side is over the limit, even if it evens the sides" {
  expect barred_after(each("", "f", "s", "fs", "ffs")).is_empty()
  expect barred_after(each("ff", "sff", "ssff")) == [:first]
  expect barred_after("ss") == [:second]
}

test "going three games out of balance is over the limit, and both sides can be" {
  expect barred_after(each("ffsf", "fffs")) == [:first]
  expect barred_after("ssfs") == [:second]
  expect barred_after("ffffss") == [:first, :second]
}

test "a bye, a forfeit or a round away is skipped, and doesn't break a run" {
  skipped = each("b", "x", "a")
  expect barred_after(each("sf{skipped}f", "sff{skipped}")) == [:first]
  expect barred_after(each("s{skipped}", "{skipped}{skipped}")).is_empty()
}

test "nobody was over the limit in a round that was paired before there was one" {
  club = club_after("fff")
  lineup = lineup_of([(0, 1)])
  expect players_over(Field.for_past_round(club, 2), lineup) == [0, 1]

  older = before_side_limit(club)
  expect players_over(Field.for_past_round(older, 2), lineup).is_empty()
  expect players_over(Field.for_next_round(older), lineup) == [0, 1]
}

test "those over the limit are the model's, whatever has been played" {
  var rng = random.new(11)
  for _ in 0..200 {
    club = random_club(edit rng)
    (field, forms) = (Field.for_next_round(club), model.forms(club))
    for lineup in model.every_lineup(model.to_pair(club)) {
      expect players_over(field, lineup) == model.over_limit(forms, lineup)
    }
  }
}
