// The pages that explain the desk. The weights come from the table that pairing uses.
import extra/term_ui as ui
import ./styles
import ./weights { Factor }

pub const titles: [Str; 5] = ["Pairing", "Standings", "Keys", "Absences", "Side limit"]

const keys = [
  ("↑ ↓ Tab", "Choose a board or a player, and move between the two lists"),
  ("← →", "Go to an earlier or a later round, as to correct a result"),
  ("1 2 d 0", "First player won, second player won, draw, no result"),
  ("f", "Enter a forfeit: then 1 or 2 wins, or b if both are absent"),
  ("w", "Ask why the players on this board were matched"),
  ("a", "Add players at any time, by typing or by pasting a list"),
  ("x n", "Withdraw or bring back the chosen player, or change the name"),
  ("h", "Mark the chosen player as away for the next round, or unmark"),
  ("p", "Pair the next round. Then, until it's confirmed:"),
  ("  1 2", "Pick this board's first or second player. Pick two to swap"),
  ("  c p u", "Confirm the round, start it over, or unpair it"),
  ("u", "Take back the last confirmed round, if it has no result"),
  ("q", "Quit. Everything but an unconfirmed round is already saved"),
]

pub fn show(page: Size) {
  match page {
    0 => pairing()
    1 => standings()
    2 => ui.column(() => {
      for (key, action) in keys { entry(key, action, indent: 9) }
    })
    3 => absences()
    else => side_limit()
  }
}

fn pairing() {
  ui.column(() => {
    ui.text("The desk weighs the whole field at once. In this order, it wants:")
    entry("1.", "No rematch, if any complete pairing avoids one.", indent: 3)
    entry("2.", "The bye for someone who has had the fewest.", indent: 3)
    entry("3.", "Nobody over the side limit (see its page), or as few as it can.", indent: 3)
    entry("4.", "As few rematches as it can, if there have to be some.", indent: 3)
    entry("5.", "The lowest total of the penalties below.", indent: 3)
  })

  ui.column(() => {
    for factor in Factor.all {
      entry(factor.title, "{"{factor.weight}".pad_start(4)} {factor.unit}", indent: 20)
    }
  })

  ui.text(
    "The leaders take the top boards. Nothing is drawn by lot, so round 1 goes by the order of entry."
  )
}

fn standings() {
  ui.text("Players are ranked by these, in order. If all four are level, they share a place.")
  ui.column(() => {
    entry(
      "Pts",
      "1 for a win, a forfeit win or a bye, and ½ for a draw or a round away.",
      indent: 6,
    )
    entry("Buch", "Buchholz: the sum of the opponents' points.", indent: 6)
    entry(
      "SB",
      "Sonneborn-Berger: the points of each opponent beaten, plus half those of each one drawn.",
      indent: 6,
    )
    entry("W", "Games won, not counting forfeits.", indent: 6)
  })

  ui.text(
    "A bye, a forfeit, a round away, a missed round or a game with no result adds nothing to one's own tiebreaks. A latecomer starts at 0. A withdrawn player keeps their points, and is marked (out)."
  )
}

fn absences() {
  entry(
    "Forfeit",
    "Press f on the board. The winner gets 1, and an absent player 0. The game was never played: the two haven't met, neither had a side, and it adds nothing to their own tiebreaks. A forfeit win isn't a bye, but it makes one less likely.",
    indent: 11,
  )
  entry(
    "Away",
    "Press h in the standings. The player is marked (away), sits out the next round, gets ½ when it's confirmed, and is back for the one after. It isn't a bye, a game or a side. Withdrawing cancels the mark.",
    indent: 11,
  )
  entry(
    "Take back",
    "Press u on the last confirmed round, while it has no result and no round is waiting. Its meetings, sides, bye and half points go. Each mark stays with the round that it was made for.",
    indent: 11,
  )
}

fn side_limit() {
  entry(
    "The limit",
    "A seat puts a player over the side limit if their last two games were both on that side, or if they've had at least two more games on it than on the other. A bye, a forfeit or a round away is skipped, and doesn't break a run.",
    indent: 11,
  )
  entry(
    "Pairing",
    "The desk puts nobody over the limit, even if that means wider score gaps. Only having no rematch and sharing out the byes come first. If it can't be avoided, as few go over as possible, and the desk says so.",
    indent: 11,
  )
  entry(
    "Swaps",
    "You may go over the limit by swapping, and still confirm. The desk first names everyone who's over it, and says if your swaps put more over. Page Down scrolls a long question.",
    indent: 11,
  )
  entry(
    "Why",
    "Swaps are judged with the better sides on the boards that they change, but yours only exchange two seats. To change a board's sides, pick both its players: press 1, then 2.",
    indent: 11,
  )
}

fn entry(term: Str, meaning: Str, indent: Size) {
  ui.row(() => {
    ui.label(term, style: styles.strong, width: :fixed(indent))
    ui.text(meaning, width: :fill)
  })
}
