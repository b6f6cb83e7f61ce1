// These tests run the whole program on a simulated machine, which can crash or lose power.
import json
import tasks
import extra/tui
import server/scenarios {
  HostProcess, becomes_true, power_loss, read_file, start_command, write_file,
}
import ./bench { down, escape }
import ./draft { Draft }
import ./helpers { club_of, play, two_rounds_in }
import ./main
import ./tournament { Outcome, Tournament }

fn round_in_play() -> Tournament {
  var club = club_of(4)
  play(edit club, [(0, 1, none), (2, 3, none)])
  club
}

fn shows(desk: HostProcess, text: Str) -> Bool {
  var pane = tui.Pane.new(80, 24, 0), drawn = 0
  becomes_true(5s, () => {
    output = desk.terminal_output()
    if output.size == drawn { return false }
    _ = pane.push(output.bytes[drawn..])
    drawn = output.size
    pane.frame(0).text().words().list().join(" ").contains(text)
  })
}

fn saved_club() -> Tournament {
  json.decode<Tournament>(read_file("club.json") else panic("the file is gone"))
}

fn saved_outcomes() -> List<Outcome?> {
  club = saved_club()
  expect club.rounds.map(round => round.lineup) == [round_in_play().rounds[0].lineup]
  club.rounds[0].outcomes
}

test "a result that was shown survives a crash, a bad disk or a power cut" with scenarios {
  scenarios.run(main.main, autostart: false, () => {
    write_file("club.json", json.encode(round_in_play()))
    (first_shown, second_shown) = simulate(() => {
      desk = start_command("club.json", has_terminal: true)
      desk.type_text("1")
      first = shows(desk, "1–0")
      desk.type_text(down + "d")
      second = shows(desk, "½–½")
      desk.signal(:kill)
      (first, second)
    })

    power_loss()

    outcomes = saved_outcomes()
    expect outcomes[0] == :first_won or (outcomes[0] is none and not first_shown)
    expect outcomes[1] == :draw or (outcomes[1] is none and not second_shown)
  })
}

// `lead_up` takes the desk to where `key` makes the change, and `sign` is how the screen shows it.
table Change    | lead_up: Str                       | key: Str | sign: Str {
  result        | "\x1b[B"                           | "1"      | "Bo 1–0 Cy"
  correction    | "\x1b[D"                           | "2"      | "Bo 1 1 1 1"
  swapped_round | "p12c"                             | "\r"     | "Round 3 of 3"
  latecomer     | "aFlo"                             | "\r"     | "6 players"
  pasted_list   | "a\x1b[200~Flo\rGus\rHal\x1b[201~" | "\r"     | "8 players"
  withdrawal    | "x"                                | "x"      | "(out) Ann"
  new_name      | "\tnabel"                          | "\r"     | "0–1 Annabel"
  forfeit       | "\x1b[Bf"                          | "1"      | "Bo 1F–0F Cy"
  mark          | "\t"                               | "h"      | "(away) Ann"
  take_back     | "u"                                | "\r"     | "Round 1 of 1"
}

// A round can only be taken back while it has no result.
fn Change.start(self) -> Tournament {
  var club = two_rounds_in()
  if self == :take_back { club.record(1, 0, none) }
  club
}

fn Change.made_to(self, take club: Tournament) -> Tournament {
  match self {
    :result => club.record(1, 1, :first_won)
    :correction => club.record(0, 0, :second_won)
    :swapped_round => {
      var draft = Draft.new(club)
      draft.swap(draft.lineup.boards[0].first, draft.lineup.boards[0].second)
      draft.confirm(edit club)
    }
    :latecomer => _ = club.add_player("Flo")
    :pasted_list => for name in ["Flo", "Gus", "Hal"] { _ = club.add_player(name) }
    :withdrawal => club.set_active(0, false)
    :new_name => club.rename(0, "Annabel")
    :forfeit => club.record(1, 1, :first_by_forfeit)
    :mark => club.set_away(0, true)
    :take_back => club.take_back()
  }

  club
}

// Opens a desk, and leaves it one key short of the change.
fn desk_ready_for(change: Change) -> HostProcess {
  desk = start_command("club.json", has_terminal: true)
  expect shows(desk, "Round 2 of 2")
  desk.type_text(change.lead_up)
  expect not shows(desk, change.sign)
  desk
}

// Cuts the power. The file has to hold all of the change or none, and all if it was ever shown.
fn expect_whole(change: Change, was_shown: Bool) {
  power_loss()
  saved = saved_club()
  expect saved == change.made_to(change.start()) or (saved == change.start() and not was_shown)
}

test "each kind of change is shown, and then survives a power cut" with scenarios {
  change = each(Change.all)
  scenarios.run(main.main, autostart: false, () => {
    write_file("club.json", json.encode(change.start()))
    desk = desk_ready_for(change)
    desk.type_text(change.key)
    expect shows(desk, change.sign)
    expect_whole(change, was_shown: true)
  })
}

test "whatever fails, a change is saved whole or not at all, and is kept if it was shown"
    with scenarios {
  change = each(Change.all)
  scenarios.run(main.main, autostart: false, () => {
    write_file("club.json", json.encode(change.start()))
    desk = desk_ready_for(change)
    was_shown = simulate(() => {
      desk.type_text(change.key)
      shows(desk, change.sign)
    })

    // A change that the desk says it didn't save mustn't turn up later.
    if shows(desk, "That change wasn't saved.") { expect saved_club() == change.start() }
    expect_whole(change, was_shown)
  })
}

// The desk may stop after it has replaced the file, but before that has reached the disk.
fn enter_result_and_crash() {
  desk = desk_ready_for(:result)
  simulate(() => {
    desk.type_text(Change.result.key)
    _ = shows(desk, Change.result.sign)
  })

  desk.signal(:kill)
}

test "what a desk shows when it's reopened after a crash survives a power cut" with scenarios {
  scenarios.run(main.main, autostart: false, () => {
    write_file("club.json", json.encode(two_rounds_in()))
    enter_result_and_crash()
    reopened = start_command("club.json", has_terminal: true)
    expect shows(reopened, "Standings")
    expect_whole(:result, was_shown: shows(reopened, Change.result.sign))
  })
}

test "what a desk catches up with after another has crashed survives a power cut" with scenarios {
  change = each(Change.result, Change.withdrawal)
  scenarios.run(main.main, autostart: false, () => {
    write_file("club.json", json.encode(two_rounds_in()))
    other = desk_ready_for(change)
    enter_result_and_crash()

    // With nothing in the file to catch up with, a different change would simply be saved.
    if change != :result and saved_club() == two_rounds_in() { return }
    other.type_text(change.key + escape)

    // If the fault was a power cut or a SIGTERM, that has ended this desk too.
    was_shown = shows(other, Change.result.sign)
    expect was_shown or other.wait_for_exit(1s) is some(137 | 143)
    expect_whole(:result, was_shown)
  })
}

test "a result whose last sync fails once is saved, and the desk says so" with scenarios {
  faults = "error(Disk.sync_yielding, 2, failed(other)), late_power_loss(after_failed_sync, 1)"
  scenarios.run(main.main, autostart: false, () => {
    write_file("club.json", json.encode(two_rounds_in()))
    desk = desk_ready_for(:result)
    simulate(replay: faults, () => {
      desk.type_text(Change.result.key)
      expect shows(desk, "Saved: Bo beat Cy.")
    })

    expect_whole(:result, was_shown: true)
  })
}

test "two desks on one file can't erase each other's results" with scenarios {
  scenarios.run(main.main, autostart: false, () => {
    write_file("club.json", json.encode(round_in_play()))
    desks = [0, 1].map(_ => start_command("club.json", has_terminal: true))
    expect desks.all(desk => shows(desk, "2 results to come"))

    simulate(only: [], () => {
      desks[0].type_text("1")
      desks[1].type_text(down + "d")
      _ = tasks.sleep(5s)
    })

    // One is saved, and the other desk says that its own wasn't.
    winner = if saved_outcomes() == [:first_won, none] { 0 } else { 1 }
    expect winner == 0 or saved_outcomes() == [none, :draw]
    expect shows(desks[winner], "Saved: ") and shows(desks[1 - winner], "wasn't saved")
  })
}

test "of two desks that make different changes at once, one is saved and the other is refused"
    with scenarios {
  changes = [
    Change.swapped_round,
    each(
      Change.correction, Change.latecomer, Change.pasted_list, Change.withdrawal, Change.forfeit,
      Change.mark,
    ),
  ]
  scenarios.run(main.main, autostart: false, () => {
    write_file("club.json", json.encode(two_rounds_in()))
    desks = changes.map(change => desk_ready_for(change))
    simulate(only: [], () => {
      for at, desk in desks { desk.type_text(changes[at].key) }
      _ = tasks.sleep(5s)
    })

    winner = if saved_club().rounds.size == 3 { 0 } else { 1 }
    expect shows(desks[winner], changes[winner].sign) and shows(desks[1 - winner], "wasn't saved")
    expect_whole(changes[winner], was_shown: true)
  })
}

test "if one desk takes a round back as another enters its result, only one of them does"
    with scenarios {
  changes = [Change.take_back, each(Change.result, Change.forfeit)]
  start = Change.take_back.start()
  scenarios.run(main.main, autostart: false, () => {
    write_file("club.json", json.encode(start))
    desks = changes.map(change => desk_ready_for(change))
    simulate(only: [], () => {
      for at, desk in desks { desk.type_text(changes[at].key) }
      _ = tasks.sleep(5s)
    })

    winner = if saved_club().rounds.size == 1 { 0 } else { 1 }
    expect shows(desks[winner], "Saved: ") and shows(desks[1 - winner], "wasn't saved")
    power_loss()
    expect saved_club() == changes[winner].made_to(start)
  })
}
