import file_details
import system { FakeDisk, FakeLog }
import ./helpers { before_side_limit, club_of, play, two_rounds_in }

with Fs, Disk, FileInfo, FileControl = FakeDisk.new(), Log = FakeLog.new()

fn played_club() -> Tournament {
  var club = club_of(5)
  play(edit club, [(0, 1, :first_won), (2, 3, none)], bye: 4)
  club.set_active(1, false)
  club
}

test "a tournament reads back as it was saved" {
  expect load("club.json") == Tournament.new()
  save("club.json", Tournament.new(), played_club())
  expect load("club.json") == played_club()
}

test "a save doesn't erase what another desk has saved" {
  save("club.json", Tournament.new(), played_club())
  expect save("club.json", Tournament.new(), club_of(1)) fails Overtaken { found: played_club() }
  expect load("club.json") == played_club()
}

test "a file that isn't a sound tournament is refused, and never overwritten" {
  good = json.encode(played_club())
  (text, reason) = each(
    ("shopping list", "JSON"),
    (`{"name":"some other file"}`, "isn't known"),
    (good.replace(`"bye":4`, `"bye":5`), "unknown player"),
    (good.replace(`"bye":4`, `"bye":0`), "twice"),
    (good.replace(`,null]`, `]`), "one outcome for each board"),
    (good.replace(`[0,0,0,0,0]`, `[0,0,0,0]`), "missing or impossible score"),
    (good.replace(`[0,0,0,0,0]`, `[0,0,0,0,1]`), "missing or impossible score"),
    (good.replace(`"scores"`, `"proposal":{"boards":[]},"scores"`), "other players"),
    (good.replace("Bo", "ann"), "repeated name"),
    (good.replace("Bo", " "), "blank"),
    (good.replace("Bo", `B\no`), "unprintable"),
  )
  Fs.files["club.json"] = copy text.bytes
  _ = load("club.json") catch Damaged(e) {
    expect e.reason.contains(reason)
    expect save("club.json", Tournament.new(), club_of(1)) fails Damaged { .. }
    expect Fs.files["club.json"] == text
    return
  }

  panic("it was read")
}

test "a round can't have been paired from a forfeit that no earlier board could have" {
  var club = club_of(2)
  play(edit club, [(0, 1, :both_absent)])
  play(edit club, [(1, 0, none)])
  good = json.encode(club)
  expect decode(good) == club

  (part, spoiled) = each(
    (`"round":0`, `"round":1`),
    (`"board":0`, `"board":1`),
    (`"outcome":"both_absent"`, `"outcome":"draw"`),
  )
  expect decode(good.replace(part, spoiled)) fails Damaged {
    reason: "round 2 was paired from an impossible forfeit",
  }
}

test "a file can't have someone away who's unknown, seated or withdrawn, or a mark for a past round" {
  var club = club_of(3)
  club.set_away(2, true)
  play(edit club, [(0, 1, none)])
  club.set_away(2, true)
  club.set_active(0, false)
  good = json.encode(club)
  expect decode(good) == club

  (part, spoiled, reason) = each(
    (`"away":[2]`, `"away":[3]`, "round 1 seats an unknown player"),
    (`"away":[2]`, `"away":[1]`, "round 1 seats a player twice"),
    (`"player":2`, `"player":3`, "player 3 has an impossible mark for a round away"),
    (`"player":2`, `"player":0`, "player 0 has an impossible mark for a round away"),
    (`"round":1`, `"round":0`, "player 2 has an impossible mark for a round away"),
  )
  expect decode(good.replace(part, spoiled)) fails Damaged { reason }
}

test "a file from before there were absences opens as the same tournament" {
  players = `{"name":"Ann"},{"name":"Bo"},{"name":"Cy"},{"name":"Dee"},{"name":"Ed"}`
  first = `{"lineup":{"boards":[{"first":0,"second":1},{"first":2,"second":3}],"bye":4},`
    + `"outcomes":["first_won","draw"],"scores":[0,0,0,0,0]}`
  second = `{"lineup":{"boards":[{"first":4,"second":0},{"first":1,"second":2}],"bye":3},`
    + `"outcomes":["second_won",null],"scores":[2,0,1,1,2]}`
  expect decode("\{\"players\":[{players}],\"rounds\":[{first},{second}]}")
    == before_side_limit(two_rounds_in())
}

test "a file says which of its rounds were paired under the side limit" {
  var club = before_side_limit(played_club())
  play(edit club, [(4, 0, none), (3, 2, none)])
  expect decode(encode(club)).rounds.map(round => round.has_side_limit) == [false, true]
}

test "a file whose names only look alike, or look blank, still opens" {
  name = each("Ann\u{200b}", "\u{200b}")
  Fs.files["club.json"] = copy json.encode(played_club()).replace("Bo", name).bytes
  expect load("club.json").players[1].name == name
}

test "a file isn't loaded, or called saved, while the disk can't keep it" {
  save("club.json", Tournament.new(), club_of(2))
  Fs.syncs_before_failure = each(0, 1)
  expect save("club.json", club_of(2), club_of(3)) fails io.Error { .. }
  expect load("club.json") fails io.Error { .. }
}

test "a file can be opened if it's read-only, or on a disk that can't sync folders" {
  Fs.can_sync_folders = each(true, false)
  save("club.json", Tournament.new(), played_club())
  file_details.chmod("club.json", 0o444)
  expect save("club.json", played_club(), club_of(1)) fails io.Error { reason: :denied, .. }
  expect load("club.json") == played_club()
}
