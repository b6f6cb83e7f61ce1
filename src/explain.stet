// Puts into words why two players were matched, or why one has the bye or is away.
import ./draft { Draft }
import ./field { Field }
import ./lineup { Board, Lineup, PlayerId }
import ./sheet { Sheet }
import ./standings { points_text }
import ./swaps
import ./tournament { Player, Tournament }
import ./weights { Charge }

const alternatives_shown = 3

pub data Section { heading: Text, lines: List<Text> }
pub data Explanation { title: Text, sections: List<Section> }

type Case { players: [Player], field: Field, proposal: Lineup, lineup: Lineup }

// `row` is one of the round's sheet, here and below.
pub fn in_draft(tournament: Tournament, draft: Draft, row: Size) -> Explanation {
  case = Case {
    players: tournament.players,
    field: draft.field,
    proposal: draft.proposal,
    lineup: draft.lineup,
  }

  case.explain(row)
}

pub fn in_round(tournament: Tournament, number: Size, row: Size) -> Explanation {
  round = tournament.rounds[number]
  case = Case {
    players: tournament.players,
    field: Field.for_past_round(tournament, number),
    proposal: round.proposal else round.lineup,
    lineup: round.lineup,
  }

  case.explain(row)
}

fn Case.explain(self, row: Size) -> Explanation {
  sheet = Sheet { lineup: @lineup, away: @field.away }
  match sheet.row(row) else panic("the round has this row") {
    :board(board) => @board(board)
    :bye(player) => @bye(player)
    :away(player) => @away(player)
  }
}

fn Case.name(self, player: PlayerId) -> Str { @players[player].name }
fn Case.score(self, player: PlayerId) -> Int { @field.entrants[player].score }

fn Case.board(self, board: Board) -> Explanation {
  facts: List<Text> = [
    @past_of(board.first),
    @past_of(board.second),
    @meeting(board),
    @penalty(weights.board_charges(@field, board), is_repeat: @field.is_rematch(board)),
  ]
  Explanation {
    title: "Why {@name(board.first)} and {@name(board.second)}?",
    sections: [
      Section { heading: @origin(board), lines: facts },
      @other_opponents(board.first, board.second),
      @other_opponents(board.second, board.first),
    ],
  }
}

fn Case.bye(self, player: PlayerId) -> Explanation {
  heading = if @proposal.bye == player {
    "This bye is part of the best pairing of the whole field."
  } else {
    "You gave this bye by swapping. The desk had {@as_proposed(player)}."
  }

  byes = @field.count_byes(player)
  facts: List<Text> = [
    @past_of(player),
    if byes == 0 { "It's their first bye." } else { "They'd had {byes.with_noun("bye", "byes")}." },
    @penalty(weights.bye_charges(@field, player), is_repeat: byes > 0),
  ]
  others = @field.players.filter(id => id != player).sorted_by(id => (@score(id), id))
  Explanation {
    title: "Why does {@name(player)} have the bye?",
    sections: [
      Section { heading, lines: facts },
      Section { heading: "Why not the lowest of the others?", lines: @swaps(player, others) },
    ],
  }
}

fn Case.away(self, player: PlayerId) -> Explanation {
  section = Section {
    heading: "{@name(player)} asked to be away for this round.",
    lines: ["That's worth ½ once the round is confirmed. It isn't a bye, a game or a side."],
  }

  Explanation { title: "Why isn't {@name(player)} playing?", sections: [section] }
}

fn Case.origin(self, board: Board) -> Text {
  if @proposal.boards.has(board) {
    "This board is part of the best pairing of the whole field."
  } else if @proposal.boards.has(Board { first: board.second, second: board.first }) {
    "The desk matched these two, and you swapped their sides."
  } else {
    proposed = "{@as_proposed(board.first)}, and {@as_proposed(board.second)}"
    "You made this board by swapping. The desk had {proposed}."
  }
}

fn Case.as_proposed(self, player: PlayerId) -> Text {
  match @proposal.seat_of(player) else panic("a swap keeps the same players") {
    :at(board, side) =>
      "{@name(player)} with {@name(@proposal.boards[board].player(side.opposite()))}"
    :bye => "{@name(player)} on the bye"
  }
}

fn Case.past_of(self, player: PlayerId) -> Text {
  entrant = @field.entrants[player]
  start = "{@name(player)} had {points_text(entrant.score)}"
  last = entrant.history.last_side() else return "{start}, and hadn't played."
  counts = "{entrant.history.times_on(:first)} first, {entrant.history.times_on(:second)} second"
  "{start}. Sides: {counts}, and {last.name} last time."
}

fn Case.last_met(self, board: Board) -> Size? {
  game =
    try @field.entrants[board.first].history.games.last_where(game => game.opponent == board.second)
  game.round + 1
}

fn Case.meeting(self, board: Board) -> Text {
  round = @last_met(board) else return "They hadn't met."
  if @field.count_rematches(@proposal) == 0 {
    return "They met in round {round}, and needn't meet again."
  }

  "They met in round {round}, but no complete pairing was free of rematches."
}

// A repeated bye may have no penalty, but a first bye would still be better.
fn Case.penalty(self, charges: [Charge], is_repeat: Bool) -> Text {
  parts = charges
    .filter(charge => charge.units > 0)
    .map(charge => { "{charge.factor.title.lower_ascii()} {charge.penalty()}" })
  if parts.is_empty() {
    return if is_repeat { "No penalty." } else { "No penalty, so it couldn't be better." }
  }

  total = charges.sum(charge => charge.penalty())
  "Penalty {total} of the round's {weights.lineup_penalty(@field, @lineup)}: {parts.join(", ")}."
}

fn Case.other_opponents(self, player: PlayerId, opponent: PlayerId) -> Section {
  others = @field.players.filter(id => id != player and id != opponent)
  nearest = others.sorted_by(id => ((@score(id) - @score(player)).abs(), id))
  Section { heading: "Why didn't {@name(player)} get…", lines: @swaps(opponent, nearest) }
}

// Says what would come of putting each of the first few candidates in this player's seat.
fn Case.swaps(self, player: PlayerId, candidates: [PlayerId]) -> List<Text> {
  if candidates.is_empty() { return ["There was nobody else."] }
  candidates.first_items(alternatives_shown).map(other => {
    "{@name(other)} ({points_text(@score(other))}): {@effect_of_swap(player, other)}."
  })
}

fn Case.effect_of_swap(self, leaving: PlayerId, arriving: PlayerId) -> Text {
  match swaps.effect(@field, @lineup, leaving, arriving) {
    :rematch(board) => "rematch from round {@last_met(board) else panic("they have met")}"
    :leaves_rematch(board) => "leaves {@name(board.first)} and {@name(board.second)} a rematch"
    :another_bye(player) => "gives {@name(player)} another bye"
    :avoids_rematch => "that swap avoids a rematch"
    :spares_bye(player) => "that swap spares {@name(player)} another bye"
    :over_limit(change, needs_sides) => {
      count = if change > 0 { "{change} more" } else { "{-change} fewer" }
      "that swap puts {count} over the side limit{proviso(needs_sides)}"
    }
    :penalty(0, false, needs_sides) => "just as good, so it was a tie{proviso(needs_sides)}"
    :penalty(change, false, needs_sides) => "that swap {effect_on_penalty(change, needs_sides)}"
    :penalty(change, true, needs_sides) =>
      "that swap moves a rematch, and {effect_on_penalty(change, needs_sides)}"
  }
}

fn effect_on_penalty(change: Int, needs_sides: Bool) -> Text {
  if change > 0 { return "adds at least {change} to the penalty" }
  gain = if change == 0 { "is just as good" } else { "could save {-change}" }
  "{gain}{proviso(needs_sides)}"
}

fn proviso(needs_sides: Bool) -> Str {
  if needs_sides { ", if you change sides too" } else { "" }
}
