// The state of the desk, and what the organizer can do at it. This module doesn't draw anything.
import ./lineup { Lineup, PlayerId, Seat }
import ./standings { Standing }
import ./tournament { Tournament }

pub type App {
  pub readonly tournament: Tournament,
  // These follow the tournament. They're kept because the screen is drawn several times per key.
  pub readonly standings: List<Standing>,
  // The round on the screen, counted from 0.
  pub readonly round: Size = 0,
  // The selected row of that round. The bye comes after the boards.
  pub row: Size = 0,
  // The selection in the standings, which stays with the player as they move up or down.
  pub player: PlayerId = 0,
}

pub fn App.new(tournament: Tournament) -> App {
  var app = App { tournament, standings: standings.rank(tournament) }
  app.player = app.standings.first()?.player else 0
  app.show_round(app.last_round())
  app
}

pub fn App.name_of(self, player: PlayerId) -> Str { @tournament.players[player].name }

fn App.last_round(self) -> Size { max(@tournament.rounds.size - 1, 0) }

// The lineup on the screen, or none before the first round.
pub fn App.lineup(self) -> Lineup? { @tournament.rounds.get(@round)?.lineup }

fn App.show_round(edit self, round: Size) {
  @round = round
  @row = 0
}

pub fn App.show_earlier_round(edit self) {
  if @round > 0 { @show_round(@round - 1) }
}

pub fn App.show_later_round(edit self) {
  if @round < @last_round() { @show_round(@round + 1) }
}
