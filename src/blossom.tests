import random
import ./helpers { random_costs }

// Tries every way to match the nodes.
fn least_total(nodes: [Size], costs: [List<Int>]) -> Int {
  first = nodes.first() else return 0
  totals = nodes[1..].map(mate => {
    costs[first][mate] + least_total(nodes[1..].filter(node => node != mate), costs)
  })

  totals.min() else panic("the count is even")
}

test "it doesn't take the cheapest edge when that strands the rest" {
  costs: List<List<Int>> = [[0, 2, 9, 9], [2, 0, 0, 9], [9, 0, 0, 2], [9, 9, 2, 0]]
  expect solve([1, 2, 0, 3], costs).0 == [Edge { from: 1, to: 0 }, Edge { from: 2, to: 3 }]
}

test "it's as cheap as trying every matching, with many ties or few" {
  var rng = random.new(1)
  for trial in 0..1500 {
    costs = random_costs(12, [2, 5, 30, 1000][trial % 4], edit rng)
    var nodes = List<Size>.filled_by(12, node => node)
    rng.shuffle(edit nodes)
    nodes.truncate(2 * rng.below(6))

    (edges, _) = solve(nodes, costs)
    expect (edges.map(edge => edge.from) + edges.map(edge => edge.to)).sorted() == nodes.sorted()
    expect edges.sum(edge => costs[edge.from][edge.to]) == least_total(nodes, costs)
  }
}
