// The state of the desk, and what the organizer can do at it. This module doesn't draw anything.
import io
import ./lineup { Board, Lineup, PlayerId }
import ./standings { Standing }
import ./storage
import ./tournament { Outcome, Tournament }

pub type Dialog = add_player | rename | not_saved(reason: Text)

pub type App {
  path: Path,
  // This is always what the file holds, so nothing is shown before it's saved.
  pub readonly tournament: Tournament,
  // These follow the tournament. They're kept because the screen is drawn several times per key.
  pub readonly standings: List<Standing>,
  // The round on the screen, counted from 0.
  pub readonly round: Size = 0,
  // The selected row of that round. The bye comes after the boards.
  pub row: Size = 0,
  // The selection in the standings, which stays with the player as they move up or down.
  pub player: PlayerId = 0,
  pub dialog: Dialog? = none,
  // The name that's being typed in a dialog.
  pub typed: Text = "",
  // What the last key did, until the next one.
  pub notice: Text = "",
}

pub fn App.new(path: Path, tournament: Tournament) -> App {
  var app = App { path, tournament, standings: standings.rank(tournament) }
  app.player = app.standings.first()?.player else 0
  app.show_round(app.last_round())
  app
}

pub fn App.name_of(self, player: PlayerId) -> Str { @tournament.players[player].name }

fn App.last_round(self) -> Size { max(@tournament.rounds.size - 1, 0) }

// The lineup on the screen, or none before the first round.
pub fn App.lineup(self) -> Lineup? { @tournament.rounds.get(@round)?.lineup }

fn App.show_round(edit self, round: Size) {
  @round = round
  @row = 0
}

pub fn App.show_earlier_round(edit self) {
  if @round > 0 { @show_round(@round - 1) }
}

pub fn App.show_later_round(edit self) {
  if @round < @last_round() { @show_round(@round + 1) }
}

// Every change to the tournament goes through here. Returns false, having told the organizer, if
// it couldn't be saved.
fn App.commit(edit self, take changed: Tournament) -> Bool {
  storage.save(@path, @tournament, changed) catch e {
    reason = match e {
      io.Error(problem) => "{problem}. Put that right, and then enter it again."
      storage.Damaged(damage) => "The file no longer holds a tournament: {damage.reason}."
      storage.Overtaken(other) => {
        self = App.new(@path, other.found)
        "The file had changed since this desk last saved it. The desk now shows what's in it."
      }
    }

    @dialog = :not_saved(reason)
    return false
  }

  @tournament = changed
  @standings = standings.rank(@tournament)
  true
}

// The selected game, or none if the bye is selected.
pub fn App.board(self) -> Board? { (try @lineup()).boards.get(@row) }

// Enters, corrects or clears the selected board's result.
pub fn App.record(edit self, outcome: Outcome?) {
  board = @board() else return @notice.add("A bye is worth a point, and needs no result.")
  previous = @tournament.rounds[@round].outcomes[@row]
  var changed = @tournament
  changed.record(@round, @row, outcome)
  if not @commit(changed) { return }

  @notice = "Saved: {@describe(board, outcome)}."
  if previous is not none and previous != outcome {
    @notice.add(" Before: {@describe(board, previous)}.")
  }
}

fn App.describe(self, board: Board, outcome: Outcome?) -> Text {
  (first, second) = (@name_of(board.first), @name_of(board.second))
  match outcome {
    :first_won => "{first} beat {second}"
    :second_won => "{second} beat {first}"
    :draw => "{first} drew with {second}"
    none => "no result for {first} and {second}"
  }
}

pub fn App.start_adding(edit self) {
  @typed.clear()
  @dialog = :add_player
}

// The dialog stays open for the next name, until one is left empty.
pub fn App.add_player(edit self) {
  if @typed.is_empty() {
    @dialog = none
    return
  }

  var changed = @tournament
  player = changed.add_player(@typed) catch problem { return @notice.add(problem.message) }
  if not @commit(changed) { return }

  @typed.clear()
  @player = player
  @notice = "Saved: {@name_of(player)} plays from round {@tournament.rounds.size + 1}."
}

pub fn App.start_renaming(edit self) {
  @typed = @name_of(@player)
  @dialog = :rename
}

pub fn App.rename(edit self) {
  var changed = @tournament
  changed.rename(@player, @typed) catch problem { return @notice.add(problem.message) }
  if @commit(changed) { @dialog = none }
}

// Withdraws the selected player, or brings them back.
pub fn App.toggle_withdrawn(edit self) {
  is_returning = not @tournament.players[@player].is_active
  var changed = @tournament
  changed.set_active(@player, is_returning)
  if not @commit(changed) { return }

  change = if is_returning { "is back" } else { "is withdrawn" }
  @notice = "Saved: {@name_of(@player)} {change} from round {@tournament.rounds.size + 1}."
}
