// The state of the desk, and what the organizer can do at it. This module doesn't draw anything.
import io
import ./draft { Draft, Objection }
import ./explain { Explanation }
import ./later_rounds { Fault }
import ./lineup { Board, PlayerId, Side }
import ./losses
import ./names
import ./reports { Unsaved }
import ./sheet { Row, Sheet }
import ./sign_up { SignUp }
import ./standings { Standing }
import ./storage
import ./tournament { Outcome, Player, Tournament }

pub type Dialog =
  | add_player
  | rename
  | forfeit
  | confirm
  | take_back
  | why(Explanation)
  | guide(page: Size)
  | not_saved(Unsaved)
  // A change from "Add players" wasn't saved, and that box comes back afterward.
  | not_added(Unsaved)
  // A result has been saved, as `news` says, and has given later rounds these faults.
  | spoiled(news: Text, faults: List<Fault>)

pub type App {
  path: Path,
  // This is always what the file holds, so nothing is shown before it's saved.
  pub readonly tournament: Tournament,
  // These follow the tournament. They're kept because the screen is drawn several times per key.
  pub readonly standings: List<Standing>,
  // The next round, from when it's paired until it's confirmed. It isn't saved.
  pub readonly draft: Draft? = none,
  // The first of two players to be swapped in the draft.
  pub picked: PlayerId? = none,
  // The round on the screen, counted from 0. The draft comes after the confirmed ones.
  pub readonly round: Size = 0,
  // The selected row of that round's sheet.
  pub row: Size = 0,
  // The selection in the standings, which stays with the player as they move up or down.
  pub player: PlayerId = 0,
  pub dialog: Dialog? = none,
  // The name that's being typed in a dialog.
  pub typed: Text = "",
  // A list that was pasted there, until it's added or turned down.
  pub sign_up: SignUp? = none,
  // What the last key did, until the next one.
  pub notice: Text = "",
}
  // Whatever has been entered or corrected, the standings are those of the tournament as it is now.
  claim standings.are_right(@standings, @tournament)

  // A draft never outlives the results and the players that it was paired from.
  claim if @draft is some(draft) { draft.follows(@tournament) }

  // The tournament only changes to one that has been saved, or that a save found in the file.
  claim every method {
    @tournament == old @tournament
      or (any storage.save(_, _, saved) returned _ { saved == @tournament })
      or (any storage.save(_, _, _) failed storage.Overtaken(other) { other.found == @tournament })
  }

pub fn App.new(path: Path, tournament: Tournament) -> App {
  var app = App { path, tournament, standings: standings.rank(tournament) }
  app.player = app.standings.first()?.player else 0
  app.show_round(app.last_round())
  app
}

pub fn App.name_of(self, player: PlayerId) -> Str { @tournament.players[player].name }

fn App.last_round(self) -> Size {
  max(@tournament.rounds.size + Int(@draft is not none) - 1, 0)
}

// The draft, if that's the round on the screen.
pub fn App.shown_draft(self) -> read Draft? {
  if @round == @tournament.rounds.size and @draft is some(draft) { draft } else { none }
}

// The round on the screen, or none before the first.
pub fn App.sheet(self) -> Sheet? {
  if @shown_draft() is some(draft) { return draft.sheet() }
  (try @tournament.rounds.get(@round)).sheet()
}

pub fn App.selected_row(self) -> Row? { (try @sheet()).row(@row) }

fn App.show_round(edit self, round: Size) {
  @round = round
  @row = 0
  @picked = none
}

pub fn App.show_earlier_round(edit self) {
  if @round > 0 { @show_round(@round - 1) }
}

pub fn App.show_later_round(edit self) {
  if @round < @last_round() { @show_round(@round + 1) }
}

// Saves a change and shows `news` of it, or fails with an Unsaved for the caller to show.
fn App.commit(edit self, take changed: Tournament, news: Str) {
  sequel = @save(changed)
  @notice = "Saved: {news}{sequel}"
}

// Every change to the tournament goes through here. It returns what `take_up` says of the draft.
fn App.save(edit self, take changed: Tournament) -> Text {
  claim succeeds == (storage.save returned _)
  claim if succeeds { @tournament == old changed }

  // However it ends, the selection stays on any round and player that are still there, so that a
  // key which is pressed again acts on the same game or player.
  claim if old @round < @tournament.rounds.size { @round == old @round and @row == old @row }
  claim if old @player < @tournament.players.size { @player == old @player }

  storage.save(@path, @tournament, changed) catch e {
    fail match e {
      io.Error(problem) => reports.disk_failure(problem)
      storage.Damaged(damaged) => reports.damaged_file(damaged)
      storage.Overtaken(other) => catch_up(edit self, other.found)
    }
  }

  take_up(edit self, changed)
}

// Takes up a file that was changed elsewhere, and says what that has cost the desk.
fn catch_up(edit desk: App, take found: Tournament) -> Unsaved {
  lost = losses.between(desk.tournament, found)
  var unsaved = reports.changed_file(desk.tournament.players, lost)
  unsaved.reason.add(take_up(edit desk, found))
  unsaved
}

// Shows what the file now holds. If that changes the draft, it returns a sentence that says so.
// This and `catch_up` aren't methods, since only `App.save` can show that the tournament came from
// a save.
fn take_up(edit desk: App, take saved: Tournament) -> Text {
  next_round = desk.tournament.rounds.size
  waiting = desk.draft.take()
  desk.tournament = saved
  desk.standings = standings.rank(desk.tournament)
  sequel = if take waiting is some(draft) { desk.keep_or_redo(draft, next_round) } else { "" }

  if desk.round > desk.last_round() { desk.show_round(desk.last_round()) }
  if desk.player >= desk.tournament.players.size { desk.player = 0 }
  sequel
}

// `round` is the one that the draft was for.
fn App.keep_or_redo(edit self, take draft: Draft, round: Size) -> Text {
  if round == @tournament.rounds.size and draft.is_current(@tournament) {
    @draft = draft
    return ""
  }

  @picked = none
  if round != @tournament.rounds.size or not @can_pair() {
    return " Your pairing of round {round + 1} is dropped."
  }

  undone = if draft.lineup == draft.proposal { "" } else { ", without your swaps" }
  @draft = Draft.new(@tournament)
  " Round {round + 1} is paired afresh{undone}."
}

// The selected game, or none if the bye or someone who's away is selected.
pub fn App.board(self) -> Board? {
  if @selected_row() is some(:board(board)) { board } else { none }
}

// Enters, corrects or clears the selected board's result.
pub fn App.record(edit self, outcome: Outcome?) {
  claim if storage.save returned _ { @tournament.rounds[old @round].outcomes[old @row] == outcome }

  // A box opens with just the faults that the result has given later rounds, if there are any.
  claim if storage.save returned _ and old @dialog is none {
    every fault: Fault {
      (@dialog is some(:spoiled(_, told)) and told.has(fault))
        == fault.is_new(old @tournament.rounds, @tournament.rounds, old @round)
    }
  }

  board = @board() else return @refuse_result()
  previous = @tournament.rounds[@round].outcomes[@row]
  var changed = @tournament
  changed.record(@round, @row, outcome)

  var news = "{reports.result_on(@tournament.players, board, outcome)}."
  if previous is not none and previous != outcome {
    news.add(" Before: {reports.result_on(@tournament.players, board, previous)}.")
  }

  faults = later_rounds.new_faults(@tournament.rounds, changed.rounds, @round, @row)
  @commit(changed, news) catch unsaved {
    @dialog = :not_saved(unsaved)
    return
  }

  if not faults.is_empty() { @dialog = :spoiled(@notice, faults) }
}

pub fn App.ask_about_forfeit(edit self) {
  if @board() is none { @refuse_result() } else { @dialog = :forfeit }
}

fn App.refuse_result(edit self) {
  worth = if @selected_row() is some(:away(_)) {
    "A round away is worth ½"
  } else {
    "A bye is worth a point"
  }

  @notice = "{worth}, and needs no result."
}

pub fn App.start_adding(edit self) {
  @typed.clear()
  @dialog = :add_player
}

// The dialog stays open for the next name, whose letters would otherwise be commands.
pub fn App.add_player(edit self) {
  var changed = @tournament
  player = changed.add_player(@typed) catch problem { return @notice.add(problem.message) }
  news = "{changed.players[player].name} plays from round {@tournament.rounds.size + 1}."
  @commit(changed, news) catch unsaved {
    @dialog = :not_added(unsaved)
    return
  }

  @typed.clear()
  @player = player
}

// Shows the list for the organizer to accept, along with any reason why it can't be added.
pub fn App.offer_list(edit self, take list: SignUp) {
  _ = list.try_on(@tournament)
  @sign_up = list
}

// The list stays until it's saved, so a failed save doesn't lose it.
pub fn App.add_list(edit self) {
  // The list is saved in one piece, with everyone on it in order, and what was typed is left alone.
  claim storage.save.calls.size <= 1
  claim before storage.save(_, _, saved) {
    old @sign_up is some(list)
      and saved.players
        == old @tournament.players
          + list.lines.map(line => Player { name: names.cleaned(line.name) })
  }

  claim @typed == old @typed

  edit list = @sign_up else return
  changed = list.try_on(@tournament) else return
  news = "{list.lines.size} players play from round {@tournament.rounds.size + 1}."
  @commit(changed, news) catch unsaved {
    @dialog = :not_added(unsaved)
    return
  }

  @sign_up = none
  @player = @tournament.players.size - 1
}

pub fn App.start_renaming(edit self) {
  @typed = @name_of(@player)
  @dialog = :rename
}

pub fn App.rename(edit self) {
  var changed = @tournament
  changed.rename(@player, @typed) catch problem { return @notice.add(problem.message) }
  news = "{@name_of(@player)} is now {changed.players[@player].name}."
  @commit(changed, news) catch unsaved {
    @dialog = :not_saved(unsaved)
    return
  }

  @dialog = none
}

// Withdraws the selected player, or brings them back.
pub fn App.toggle_withdrawn(edit self) {
  is_returning = not @tournament.players[@player].is_active
  var changed = @tournament
  changed.set_active(@player, is_returning)
  change = if is_returning { "is back" } else { "is withdrawn" }
  news = "{@name_of(@player)} {change} from round {@tournament.rounds.size + 1}."
  @commit(changed, news) catch unsaved { @dialog = :not_saved(unsaved) }
}

// Marks the selected player as away for the next round, or removes that mark.
pub fn App.toggle_away(edit self) {
  name = @name_of(@player)
  if not @tournament.players[@player].is_active {
    return @notice.add("{name} is withdrawn, and so can't be away. Press x to bring them back.")
  }

  is_leaving = not @tournament.is_away(@player)
  var changed = @tournament
  changed.set_away(@player, is_leaving)
  change = if is_leaving { "is away" } else { "is no longer away" }
  news = "{name} {change} for round {@tournament.rounds.size + 1}."
  @commit(changed, news) catch unsaved { @dialog = :not_saved(unsaved) }
}

fn App.can_pair(self) -> Bool { @tournament.players_to_pair().size >= 2 }

// Pairs the next round, or starts it over. From an earlier round, it goes back to the draft as it
// is.
pub fn App.pair(edit self) {
  if not @can_pair() {
    return @notice.add("Pairing needs at least two active players who aren't away.")
  }

  if @draft is none or @shown_draft() is not none { @draft = Draft.new(@tournament) }
  @show_round(@last_round())
}

pub fn App.discard_draft(edit self) {
  @draft = none
  if @round > @last_round() { @show_round(@last_round()) }
}

// Picks a player in the selected row of the draft. Picking a second one swaps the two.
pub fn App.pick(edit self, side: Side) {
  player = match @selected_row() else return {
    :board(board) => board.player(side)
    :bye(player) => player
    :away(player) => return @notice.add("{@name_of(player)} is away, and can't be swapped.")
  }

  edit draft = @draft else return
  earlier = @picked.take() else {
    @picked = player
    return
  }

  if earlier == player { return }
  draft.swap(earlier, player)
  @notice = "Swapped {@name_of(earlier)} and {@name_of(player)}."
}

pub fn App.ask_to_confirm(edit self) {
  draft = @draft else return
  @picked = none
  if draft.objection() is some(objection) { @refuse(objection) } else { @dialog = :confirm }
}

fn App.refuse(edit self, objection: Objection) {
  fault = match objection {
    :avoidable_rematch => "a rematch"
    :avoidable_bye => "a repeated bye"
  }

  @notice = "Can't confirm {fault} that can be avoided. Press p to undo your swaps."
}

// The draft stays until its round is saved, so a failed save doesn't lose the swaps.
pub fn App.confirm(edit self) {
  @dialog = none
  draft = @draft else return
  var changed = @tournament
  draft.confirm(edit changed) catch objection { return @refuse(objection) }

  // The save drops the draft, which isn't news here, since it has become the new round.
  _ = @save(changed) catch unsaved {
    @dialog = :not_saved(unsaved)
    return
  }

  @notice = "Saved: round {@tournament.rounds.size} is confirmed."
  @show_round(@last_round())
}

// Why the confirmed round on the screen can't be taken back, if it can't.
pub fn App.take_back_refusal(self) -> Text? {
  last = @tournament.rounds.size
  if @draft is not none {
    return "round {last + 1} is waiting. Go to it and unpair it first."
  }

  if @round + 1 != last { return "it isn't the last round. Round {last} is." }
  if @tournament.rounds[@round].has_results() {
    return "it has a result. Clear each one with 0 first."
  }

  none
}

fn App.refuses_take_back(edit self) -> Bool {
  reason = @take_back_refusal() else return false
  @notice = "Can't take back round {@round + 1}: {reason}"
  true
}

pub fn App.ask_to_take_back(edit self) {
  if not @refuses_take_back() { @dialog = :take_back }
}

pub fn App.take_back(edit self) {
  // It's one save, which only drops the round on the screen. That's the last, and has no result.
  claim storage.save.calls.size <= 1
  claim before storage.save(_, was, saved) {
    was == old @tournament
      and old @draft is none
      and was.rounds.size == old @round + 1
      and was.rounds[old @round].outcomes.all(outcome => outcome is none)
      and saved.rounds == was.rounds[..old @round]
      and saved.players == was.players
  }

  @dialog = none
  if @refuses_take_back() { return }
  var changed = @tournament
  changed.take_back()
  news = "round {@round + 1} is taken back."
  @commit(changed, news) catch unsaved { @dialog = :not_saved(unsaved) }
}

pub fn App.ask_why(edit self) {
  if @selected_row() is none { return }
  @dialog = :why(
    if @shown_draft() is some(draft) {
      explain.in_draft(@tournament, draft, @row)
    } else {
      explain.in_round(@tournament, @round, @row)
    }
  )
}
