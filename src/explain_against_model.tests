// Reads every line under "why" for random clubs and swaps, and asks the model whether it's true.
import random
import ./draft { Draft }
import ./explain { Explanation }
import ./helpers { before_side_limit, random_club }
import ./lineup { Board, Lineup, PlayerId }
import ./model { Form, byes_taken, points, repeated_games }
import ./tournament { Tournament }

// `kinds` collects the kinds of answer that have been checked.
type Audit {
  club: Tournament,
  forms: List<Form>,
  proposal: Lineup,
  lineup: Lineup,
  has_side_limit: Bool = true,
  kinds: Set<Text> = Set(),
}

test "every figure and reason is true, whatever the organizer has swapped" {
  var rng = random.new(10), kinds = Set<Text>()
  for _ in 0..1500 {
    club = random_club(edit rng)
    active = model.to_pair(club)
    var draft = Draft.new(club)
    for _ in 0..rng.below(3) {
      draft.swap(rng.choice(active) else break, rng.choice(active) else break)
    }

    var audit = Audit {
      club,
      forms: model.forms(club),
      proposal: draft.proposal,
      lineup: draft.lineup,
    }

    for at, board in draft.lineup.boards { audit.board(explain.in_draft(club, draft, at), board) }
    if draft.lineup.bye is some(player) {
      audit.bye(explain.in_draft(club, draft, draft.lineup.boards.size), player)
    }

    kinds.add_all(audit.kinds)
  }

  expect kinds.keys().sorted().join(" ")
    == "adds avoids fewer fewer+sides gives leaves more more+sides moves rematch saves saves+sides spares tie tie+sides"
}

test "a round from before the side limit keeps the reasons and figures that it had without one" {
  var rng = random.new(13)
  for _ in 0..500 {
    club = random_club(edit rng)
    lineup = Draft.new(club).lineup
    var confirmed = copy club
    confirmed.add_round(lineup)
    older = before_side_limit(confirmed)

    forms = model.forms(club)
    var audit = Audit { club, forms, proposal: lineup, lineup, has_side_limit: false }
    for at, board in lineup.boards {
      audit.board(explain.in_round(older, club.rounds.size, at), board)
    }
  }
}

fn Audit.name(self, player: PlayerId) -> Str { @club.players[player].name }

fn Audit.board(edit self, why: Explanation, board: Board) {
  [facts, for_first, for_second] = why.sections else panic("a board has three sections")
  expect why.title == "Why {@name(board.first)} and {@name(board.second)}?"
  expect facts.heading == @origin(board)
  expect facts.lines == [
    @past_of(board.first),
    @past_of(board.second),
    @meeting(board),
    @penalty(model.board_penalties(@forms, board), "No penalty, so it couldn't be better."),
  ]

  for (section, player, opponent) in [
    (for_first, board.first, board.second),
    (for_second, board.second, board.first),
  ] {
    expect section.heading == "Why didn't {@name(player)} get…"
    others = model.to_pair(@club).filter(id => id != player and id != opponent)
    @alternatives(
      section.lines,
      opponent,
      others.sorted_by(id => (@forms[id].score - @forms[player].score).abs()),
    )
  }
}

fn Audit.bye(edit self, why: Explanation, player: PlayerId) {
  [facts, rest] = why.sections else panic("a bye has two sections")
  expect why.title == "Why does {@name(player)} have the bye?"
  expect facts.heading
    == if @proposal.bye == player {
      "This bye is part of the best pairing of the whole field."
    } else {
      "You gave this bye by swapping. The desk had {@as_proposed(player)}."
    }

  byes = byes_taken(@club, @lineup)
  count = if byes == 0 {
    "It's their first bye."
  } else {
    "They'd had {byes.with_noun("bye", "byes")}."
  }

  if_free = if byes == 0 { "No penalty, so it couldn't be better." } else { "No penalty." }
  expect facts.lines
    == [@past_of(player), count, @penalty(model.bye_penalties(@forms, @lineup), if_free)]

  others = model.to_pair(@club).filter(id => id != player)
  @alternatives(rest.lines, player, others.sorted_by(id => @forms[id].score))
}

fn Audit.origin(self, board: Board) -> Text {
  if @proposal.boards.has(board) {
    return "This board is part of the best pairing of the whole field."
  }

  if opponent_in(@proposal, board.first) == board.second {
    return "The desk matched these two, and you swapped their sides."
  }

  "You made this board by swapping. The desk had {@as_proposed(board.first)}, and {@as_proposed(board.second)}."
}

fn Audit.as_proposed(self, player: PlayerId) -> Text {
  opponent = opponent_in(@proposal, player) else return "{@name(player)} on the bye"
  "{@name(player)} with {@name(opponent)}"
}

fn Audit.past_of(self, player: PlayerId) -> Text {
  form = @forms[player]
  start = "{@name(player)} had {points(form.score)}"
  last = form.sides.last() else return "{start}, and hadn't played."
  firsts = form.sides.count(side => side == :first)
  "{start}. Sides: {firsts} first, {form.sides.size - firsts} second, and {last.name} last time."
}

// The latest round in which the two met, counted from 1.
fn Audit.last_met(self, a: PlayerId, b: PlayerId?) -> Int? {
  met = try @club.rounds.find_last_where(round => {
    b is not none and opponent_in(Lineup { boards: model.unforfeited(round) }, a) == b
  })

  met + 1
}

fn Audit.meeting(self, board: Board) -> Text {
  round = @last_met(board.first, board.second) else return "They hadn't met."
  if not model.is_rematch_forced(@club) {
    "They met in round {round}, and needn't meet again."
  } else {
    "They met in round {round}, but no complete pairing was free of rematches."
  }
}

fn Audit.penalty(self, parts: [(Text, Int)], if_free: Str) -> Text {
  total = parts.sum(((_, amount)) => amount)
  if total == 0 { return if_free }
  list = parts.filter(((_, amount)) => amount > 0).map(((title, amount)) => "{title} {amount}")
  "Penalty {total} of the round's {model.penalty(@forms, @lineup)}: {list.join(", ")}."
}

// Each line is about giving `leaving`'s seat to one of the first three candidates.
fn Audit.alternatives(edit self, lines: [Text], leaving: PlayerId, candidates: [PlayerId]) {
  if candidates.is_empty() {
    expect lines == ["There was nobody else."]
    return
  }

  expect lines.size == min(candidates.size, 3)
  for at, line in lines {
    arriving = candidates[at]
    (label, reason) = line.cut_text(": ")
    expect label == "{@name(arriving)} ({points(@forms[arriving].score)})"
    words = reason else ""
    plain = words.replace(", if you change sides too.", ".")
    kind = @expect_true(plain, leaving, arriving)
    expect (plain == words) == @reads_true_unaided(kind, leaving, arriving)
    @kinds.add(if plain == words { kind } else { "{kind}+sides" })
  }
}

// True if an organizer who only exchanges the two seats gets what this kind of reason promises.
fn Audit.reads_true_unaided(self, kind: Str, leaving: PlayerId, arriving: PlayerId) -> Bool {
  (made, promised) = (@lineup.swapped(leaving, arriving), @with_better_sides(leaving, arriving))
  match kind {
    "more" | "fewer" => @over(made) == @over(promised)
    "saves" | "tie" => @cost(made) == @cost(promised)
    else => true
  }
}

fn Audit.with_better_sides(self, leaving: PlayerId, arriving: PlayerId) -> Lineup {
  options = model.swaps(@lineup, leaving, arriving)
  options.min_by(option => @cost(option)) else panic("there's a choice of sides")
}

fn Audit.cost(self, lineup: Lineup) -> (Int, Int) { (@over(lineup), model.penalty(@forms, lineup)) }

// Returns the kind of reason that it was.
fn Audit.expect_true(edit self, reason: Str, leaving: PlayerId, arriving: PlayerId) -> Text {
  after = @with_better_sides(leaving, arriving)
  change = model.penalty(@forms, after) - model.penalty(@forms, @lineup)
  asked_about = @last_met(arriving, opponent_in(after, arriving))
  left_over = @last_met(leaving, opponent_in(after, leaving))
  more_rematches = repeated_games(@club, after) - repeated_games(@club, @lineup)
  more_byes = byes_taken(@club, after) - byes_taken(@club, @lineup)
  more_over = @over(after) - @over(@lineup)

  // A penalty is only the reason if the rules, which come before it, have nothing to say.
  (is_worse, is_better) = (@faults(after) > @faults(@lineup), @faults(after) < @faults(@lineup))
  is_level = not is_worse and not is_better
  is_as_fair = more_byes == 0 and @faults(after).0 == @faults(@lineup).0
  expect reason.contains("side limit")
    == (is_as_fair and more_over != 0 and more_over * more_rematches <= 0)
  plain = reason.replace("moves a rematch, and ", "")
  is_moved = plain != reason
  expect is_moved == (is_level and (asked_about is not none or left_over is not none))
  if is_moved { @kinds.add("moves") }

  match plain.trim_suffix(".").words().list() {
    ["rematch", "from", "round", round] => {
      expect is_worse and more_rematches > 0
      expect asked_about is not none and round.to_int() == asked_about
      "rematch"
    }
    ["leaves", a, "and", b, "a", "rematch"] => {
      other = opponent_in(after, leaving) else panic("the bye is no rematch")
      expect is_worse and more_rematches > 0
      expect left_over is not none and [a, b].sorted() == [@name(leaving), @name(other)].sorted()
      "leaves"
    }
    ["gives", name, "another", "bye"] => {
      expect is_worse and more_byes > 0 and name == @name(after.player_at(:bye))
      "gives"
    }
    ["that", "swap", "avoids", "a", "rematch"] => {
      expect is_better and more_rematches < 0
      "avoids"
    }
    ["that", "swap", "spares", name, "another", "bye"] => {
      expect is_better and more_byes < 0 and name == @name(@lineup.player_at(:bye))
      "spares"
    }
    ["that", "swap", "puts", count, "more", "over", "the", "side", "limit"] => {
      expect is_worse and more_over > 0 and count.to_int() == more_over
      "more"
    }
    ["that", "swap", "puts", count, "fewer", "over", "the", "side", "limit"] => {
      expect is_better and more_over < 0 and count.to_int() == -more_over
      "fewer"
    }
    ["that", "swap", "adds", "at", "least", amount, "to", "the", "penalty"] => {
      expect is_level and change > 0 and amount.to_int() == change
      "adds"
    }
    ["that", "swap", "could", "save", amount] => {
      expect is_level and change < 0 and amount.to_int() == -change
      "saves"
    }
    else => {
      tie = if is_moved { "that swap is just as good." } else { "just as good, so it was a tie." }
      expect plain == tie and is_level and change == 0
      "tie"
    }
  }
}

fn Audit.over(self, lineup: Lineup) -> Int {
  if @has_side_limit { model.over_limit(@forms, lineup).size } else { 0 }
}

// The first four things that the guide says the desk wants, in its order. Less is better.
fn Audit.faults(self, lineup: Lineup) -> (Bool, Int, Int, Int) {
  rematches = repeated_games(@club, lineup)
  (rematches > 0, byes_taken(@club, lineup), @over(lineup), rematches)
}

fn opponent_in(lineup: Lineup, player: PlayerId) -> PlayerId? {
  for board in lineup.boards {
    if board.first == player { return board.second }
    if board.second == player { return board.first }
  }

  none
}
