import ./helpers { club_of, club_with_forced_bye, club_with_forced_rematch, play }

fn warnings_for(club: Tournament) -> List<Text> { about(Draft.new(club), club) }

test "a round with nothing wrong has no warnings" {
  var club = club_of(5)
  play(edit club, [(0, 1, :first_won), (2, 3, :draw)], bye: 4)
  expect warnings_for(club).is_empty()
}

test "it says when a rematch can't be avoided, and when swaps add another" {
  club = club_with_forced_rematch()
  var draft = Draft.new(club)
  expect about(draft, club) == ["No complete pairing without a rematch exists. Rematch on board 2."]
  draft.swap(3, 1)
  expect about(draft, club)[0].ends_with("Rematches on boards 1, 2. Your swaps added 1.")
}

test "it says why someone has another bye" {
  club = club_with_forced_bye()
  expect warnings_for(club)
    == ["Bo has had 1 bye already. Giving this one to anyone with fewer would force a rematch."]

  var trio = club_of(3)
  play(edit trio, [(0, 1, :draw)], bye: 2)
  play(edit trio, [(2, 0, :draw)], bye: 1)
  play(edit trio, [(1, 2, :draw)], bye: 0)
  expect warnings_for(trio)[1].ends_with("has had 1 bye already. Nobody has had fewer.")
}

test "it says which rule a swap has broken, and which results are missing" {
  var club = club_of(3)
  play(edit club, [(0, 1, none)], bye: 2)
  var draft = Draft.new(club)
  draft.swap(2, draft.lineup.player_at(:bye))
  expect about(draft, club) == [
    "Rematch on board 1. A pairing without one exists, so swap again.",
    "Cy has had 1 bye already. Someone with fewer can take this one, so swap again.",
    "Results are missing (1 in round 1). Those games score nothing for now.",
  ]
}

test "it names those to be paired who were absent in the round before, and in no earlier one" {
  var club = club_of(8)
  play(edit club, [
    (0, 1, :first_by_forfeit),
    (2, 3, :second_by_forfeit),
    (4, 5, :both_absent),
    (6, 7, :first_won),
  ])
  club.set_active(4, false)
  expect warnings_for(club) == ["Absent in round 1: Bo, Cy, Flo. You may want to withdraw them."]

  club.add_round(Draft.new(club).lineup)
  expect not warnings_for(club).any(warning => warning.starts_with("Absent"))
}

test "it names those over the side limit, and says whether swaps put more over it" {
  // Ann and Cy were first twice, and can only play each other. So can Bo and Dee, who were second.
  var club = club_of(4)
  play(edit club, [(0, 1, :draw), (2, 3, :draw)])
  play(edit club, [(0, 3, :draw), (2, 1, :draw)])
  var draft = Draft.new(club)
  cause = "The desk couldn't avoid putting 2 over the side limit"
  expect about(draft, club) == ["{cause}: Cy, Dee."]
  draft.swap(0, 2)
  expect about(draft, club) == ["{cause}. After your swaps: Ann, Dee."]
  draft.swap(2, 3)
  draft.swap(1, 2)
  expect about(draft, club)[1]
    == "Your swaps put 4 over the side limit, 2 more than the desk did: Ann, Dee, Cy, Bo."
}
