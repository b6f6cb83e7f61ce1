// Weighted matching with a guarantee. The search in blossom.stet isn't proved, so each of its
// answers is checked here against the prices that come with it. What's proved is that an answer
// which passes the check is the cheapest there is.
import ./blossom { Group, Prices }
import ./lineup { Board }

// `costs[a][b]` is the cost of seating a with b.
pub spec fn cost_of(costs: [List<Int>], board: Board) -> Int {
  row = costs.get(board.first) else return 0
  row.get(board.second) else 0
}

pub spec fn total_cost(costs: [List<Int>], boards: [Board]) -> Int {
  boards.sum(board => cost_of(costs, board))
}

// True if the boards seat each node once.
pub spec fn is_perfect(boards: [Board], nodes: [Size]) -> Bool {
  is_permutation(boards.map(board => board.first) + boards.map(board => board.second), nodes)
}

// True if a table of this size has a cost for each board, and no fewer rows than there are boards.
pub spec fn fits(boards: [Board], size: Int) -> Bool {
  boards.size <= size and every board in boards { board.first < size and board.second < size }
}

// The nodes have to be distinct and even in number, and the costs symmetric and not negative. The
// boards come in the order of `nodes`, with the earlier node first.
pub fn cheapest(nodes: [Size], costs: [List<Int>]) -> List<Board> {
  claim is_perfect(result, nodes)
  claim every other: List<Board> {
    if is_perfect(other, nodes) { total_cost(costs, result) <= total_cost(costs, other) }
  }

  (edges, prices) = blossom.solve(nodes, costs)
  boards = edges.map(edge => Board { first: edge.from, second: edge.to })
  if not is_certified(boards, prices, nodes, costs) { panic("the matching failed its check") }
  boards
}

pub fn total(costs: [List<Int>], boards: [Board]) -> Int {
  claim result == total_cost(costs, boards)

  boards.sum(board => costs[board.first][board.second])
}

// Returns costs that rank matchings as `costs` does, and by `tiebreak` where those are level. One
// unit of `costs` outweighs all that `tiebreak` can add up to.
pub fn break_ties(costs: [List<Int>], tiebreak: [List<Int>]) -> List<List<Int>> {
  claim result.size == costs.size
  claim every a: List<Board>, b: List<Board> {
    if fits(a, costs.size)
        and fits(b, costs.size)
        and total_cost(result, a) <= total_cost(result, b) {
      total_cost(costs, a) < total_cost(costs, b)
        or (total_cost(costs, a) == total_cost(costs, b)
          and total_cost(tiebreak, a) <= total_cost(tiebreak, b))
    }
  }

  highest = highest_cost(tiebreak)
  scale = highest * costs.size + 1
  combined = List.filled_by(
    costs.size,
    a => List.filled_by(costs.size, b => costs[a][b] * scale + tiebreak[a][b]),
  )
  prove every boards: List<Board> {
    if fits(boards, costs.size) {
      total_cost(combined, boards)
          == total_cost(costs, boards) * scale + total_cost(tiebreak, boards)
        and 0 <= total_cost(tiebreak, boards) < scale
    }
  } by {
    totals_combine(combined, costs, tiebreak, highest, scale, boards)
  }

  combined
}

fn highest_cost(costs: [List<Int>]) -> Int {
  claim result >= 0 and every board: Board { 0 <= cost_of(costs, board) <= result }

  var highest = 0
  for done, row in costs {
    invariant highest >= 0
      and every earlier in costs[..done] { earlier.all(cost => 0 <= cost <= highest) }

    for cost in row {
      if cost < 0 { panic("a cost can't be negative") }
      highest = max(highest, cost)
    }
  }

  highest
}

// Any perfect matching pays each node's price, and each odd group's price at least once, since one
// member of the group has to play outside it. So if no board costs less than the prices that it
// pays, their sum is a floor under every matching, and one that costs just that is the cheapest.
fn is_certified(boards: [Board], prices: Prices, nodes: [Size], costs: [List<Int>]) -> Bool {
  claim if result { is_perfect(boards, nodes) }
  claim if result {
    every other: List<Board> {
      if is_perfect(other, nodes) { total_cost(costs, boards) <= total_cost(costs, other) }
    }
  }

  seated = boards.map(board => board.first) + boards.map(board => board.second)
  if seated.sorted() != nodes.sorted() or not are_valid(prices, nodes, costs) { return false }

  prove every other: List<Board> {
    if is_perfect(other, nodes) { floor_of(prices, nodes) <= 2 * total_cost(costs, other) }
  } by {
    nothing_is_below_the_floor(prices, nodes, costs, other)
  }

  floor = nodes.sum(node => prices.node_prices[node]) + prices.groups.sum(group => group.price)
  2 * total(costs, boards) <= floor
}

fn are_valid(prices: Prices, nodes: [Size], costs: [List<Int>]) -> Bool {
  claim if result { give_a_floor(prices, nodes, costs) }

  for group in prices.groups {
    if group.price < 0 or nodes.count(node => group.holds[node]) % 2 == 0 { return false }
  }

  for at, first in nodes {
    for other_at, second in nodes {
      if other_at == at { continue }
      if first == second or not covers(costs, prices, Board { first, second }) { return false }
    }
  }

  true
}

fn covers(costs: [List<Int>], prices: Prices, board: Board) -> Bool {
  claim result == (price_of(prices, board) <= 2 * cost_of(costs, board))

  var price = prices.node_prices[board.first] + prices.node_prices[board.second]
  for group in prices.groups {
    if group.holds[board.first] != group.holds[board.second] { price += group.price }
  }

  price <= 2 * costs[board.first][board.second]
}

// The rest of this file is proof.

spec fn node_price(prices: Prices, node: Size) -> Int { prices.node_prices.get(node) else 0 }
spec fn is_in(group: Group, node: Size) -> Bool { group.holds.get(node) else false }

spec fn toll(group: Group, board: Board) -> Int {
  if is_in(group, board.first) != is_in(group, board.second) { group.price } else { 0 }
}

spec fn tolls(groups: [Group], board: Board) -> Int { groups.sum(group => toll(group, board)) }

spec fn price_of(prices: Prices, board: Board) -> Int {
  node_price(prices, board.first) + node_price(prices, board.second) + tolls(prices.groups, board)
}

spec fn floor_of(prices: Prices, nodes: [Size]) -> Int {
  nodes.sum(node => node_price(prices, node)) + prices.groups.sum(group => group.price)
}

spec fn is_odd(group: Group, nodes: [Size]) -> Bool {
  group.price >= 0 and nodes.count(node => is_in(group, node)) % 2 == 1
}

spec fn give_a_floor(prices: Prices, nodes: [Size], costs: [List<Int>]) -> Bool {
  (every group in prices.groups { is_odd(group, nodes) })
    and (every at, first in nodes {
      every other_at, second in nodes {
        board = Board { first, second }
        other_at == at or (first != second and price_of(prices, board) <= 2 * cost_of(costs, board))
      }
    })
}

proof fn nothing_is_below_the_floor(
  prices: Prices,
  nodes: [Size],
  costs: [List<Int>],
  boards: [Board],
) {
  require give_a_floor(prices, nodes, costs), is_perfect(boards, nodes)
  claim floor_of(prices, nodes) <= 2 * total_cost(costs, boards)

  seated = boards.map(board => board.first) + boards.map(board => board.second)
  prove every board in boards { price_of(prices, board) <= 2 * cost_of(costs, board) } by {
    joins_two_nodes(boards, nodes, board)
  }

  prove every group in prices.groups { boards.sum(board => toll(group, board)) >= group.price } by {
    odd_group_pays(group, boards, nodes)
  }

  all_groups_pay(prices.groups, boards)
  permutation_sum(seated, nodes, node => node_price(prices, node))
  prices_add_up(prices, costs, boards)
}

proof fn joins_two_nodes(boards: [Board], nodes: [Size], board: Board) {
  require is_perfect(boards, nodes), boards.has(board), nodes.all_distinct(node => node)
  claim nodes.has(board.first) and nodes.has(board.second) and board.first != board.second
}

proof fn prices_add_up(prices: Prices, costs: [List<Int>], boards: [Board]) {
  require every board in boards { price_of(prices, board) <= 2 * cost_of(costs, board) }
  claim boards.sum(board => node_price(prices, board.first))
      + boards.sum(board => node_price(prices, board.second))
      + boards.sum(board => tolls(prices.groups, board))
    <= 2 * total_cost(costs, boards)
}

proof fn odd_group_pays(group: Group, boards: [Board], nodes: [Size]) {
  require is_perfect(boards, nodes), is_odd(group, nodes)
  claim boards.sum(board => toll(group, board)) >= group.price

  firsts = boards.map(board => board.first)
  seconds = boards.map(board => board.second)
  prove firsts.count(node => is_in(group, node)) == boards.count(board => is_in(group, board.first))
  prove seconds.count(node => is_in(group, node))
    == boards.count(board => is_in(group, board.second))
  pays_if_odd(group, boards)
}

proof fn pays_if_odd(group: Group, boards: [Board]) {
  require group.price >= 0
  claim {
    inside = boards.count(board => is_in(group, board.first))
      + boards.count(board => is_in(group, board.second))
    boards.sum(board => toll(group, board)) >= if inside % 2 == 1 { group.price } else { 0 }
  }
}

proof fn all_groups_pay(groups: [Group], boards: [Board]) {
  require every group in groups { boards.sum(board => toll(group, board)) >= group.price }
  claim boards.sum(board => tolls(groups, board)) >= groups.sum(group => group.price)

  sum_by_rows_or_columns(
    groups,
    boards,
    (group, board) => toll(group, board),
    group => boards.sum(board => toll(group, board)),
    board => tolls(groups, board),
  )
}

proof fn totals_combine(
  combined: [List<Int>],
  costs: [List<Int>],
  tiebreak: [List<Int>],
  highest: Int,
  scale: Int,
  boards: [Board],
) {
  require every board in boards {
    cost_of(combined, board) == cost_of(costs, board) * scale + cost_of(tiebreak, board)
      and 0 <= cost_of(tiebreak, board) <= highest
  }

  claim total_cost(combined, boards)
    == total_cost(costs, boards) * scale + total_cost(tiebreak, boards)
  claim 0 <= total_cost(tiebreak, boards) <= highest * boards.size
}
