// These tests run the whole program on a simulated machine, which can crash or lose power.
import json
import tasks
import extra/tui
import server/scenarios {
  HostProcess, becomes_true, power_loss, read_file, start_command, write_file,
}
import ./helpers { club_of, play }
import ./main
import ./tournament { Outcome, Tournament }

const down = "\x1b[B"

fn round_in_play() -> Tournament {
  var club = club_of(4)
  play(edit club, [(0, 1, none), (2, 3, none)])
  club
}

fn shows(desk: HostProcess, text: Str) -> Bool {
  becomes_true(5s, () => {
    var pane = tui.Pane.new(80, 24, 0)
    _ = pane.push(desk.terminal_output().bytes)
    pane.frame(0).text().contains(text)
  })
}

fn saved_outcomes() -> List<Outcome?> {
  club = json.decode<Tournament>(read_file("club.json") else panic("the file is gone"))
  expect club.rounds.map(round => round.lineup) == [round_in_play().rounds[0].lineup]
  club.rounds[0].outcomes
}

test "a result that was shown survives a crash, a bad disk or a power cut" with scenarios {
  scenarios.run(main.main, autostart: false, () => {
    write_file("club.json", json.encode(round_in_play()))
    (first_shown, second_shown) = simulate(() => {
      desk = start_command("club.json", has_terminal: true)
      desk.type_text("1")
      first = shows(desk, "1–0")
      desk.type_text(down + "d")
      second = shows(desk, "½–½")
      desk.signal(:kill)
      (first, second)
    })

    power_loss()

    outcomes = saved_outcomes()
    expect outcomes[0] == :first_won or (outcomes[0] is none and not first_shown)
    expect outcomes[1] == :draw or (outcomes[1] is none and not second_shown)
  })
}

test "two desks on one file can't erase each other's results" with scenarios {
  scenarios.run(main.main, autostart: false, () => {
    write_file("club.json", json.encode(round_in_play()))
    desks = [0, 1].map(_ => start_command("club.json", has_terminal: true))
    expect desks.all(desk => shows(desk, "2 results to come"))

    simulate(only: [], () => {
      desks[0].type_text("1")
      desks[1].type_text(down + "d")
      _ = tasks.sleep(5s)
    })

    // One is saved, and the other desk says that its own wasn't.
    winner = if saved_outcomes() == [:first_won, none] { 0 } else { 1 }
    expect winner == 0 or saved_outcomes() == [none, :draw]
    expect shows(desks[winner], "Saved: ") and shows(desks[1 - winner], "wasn't saved")
  })
}
