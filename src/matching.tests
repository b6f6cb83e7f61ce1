import random
import ./helpers { lineup_of, random_costs }

// Two triangles that are free inside, so exactly one board has to cross between them.
fn two_triangles() -> List<List<Int>> {
  List.filled_by(6, a => List.filled_by(6, b => if a / 3 == b / 3 { 0 } else { 5 }))
}

fn prices_with(holds: List<Bool>, price: Int) -> Prices {
  Prices { node_prices: List.filled(6, 0), groups: [Group { holds, price }] }
}

test "the check takes the cheapest matching, and no other" {
  nodes: List<Size> = [0, 1, 2, 3, 4, 5]
  prices = prices_with([true, true, true, false, false, false], 10)
  for (boards, is_cheapest) in [
    (lineup_of([(0, 1), (2, 3), (4, 5)]).boards, true),
    (lineup_of([(0, 3), (1, 4), (2, 5)]).boards, false),
    (lineup_of([(0, 1), (4, 5)]).boards, false),
    (lineup_of([(0, 1), (1, 2), (4, 5)]).boards, false),
  ] {
    expect is_certified(boards, prices, nodes, two_triangles()) == is_cheapest
  }
}

test "the check refuses prices that are too high" {
  dear = lineup_of([(0, 3), (1, 4), (2, 5)]).boards
  prices = prices_with([true, true, true, false, false, false], 30)
  expect not is_certified(dear, prices, [0, 1, 2, 3, 4, 5], two_triangles())
}

// These are large enough for blossoms inside blossoms, and `cheapest` panics at a wrong answer.
test "the search passes the check on large graphs" {
  var rng = random.new(2)
  for trial in 0..300 {
    count = 2 * rng.below(40)
    costs = random_costs(count, [2, 5, 30, 1000, 1_000_000][trial % 5], edit rng)
    expect cheapest(List.filled_by(count, node => node), costs).size == count / 2
  }
}
