// Finds a minimum-cost perfect matching in a complete graph, by Edmonds's blossom algorithm.
//
// Each node has a price, and so do some odd groups of nodes, called blossoms. An edge's slack is
// its cost less the prices of the nodes and blossoms that hold just one of its ends. No slack is
// ever negative, and only edges with no slack are matched. The search grows a tree of such edges
// from an unmatched node, moving prices whenever it's stuck, until the tree reaches another
// unmatched node.
//
// Prices are counted in halves of a cost, which keeps them whole.
pub data Edge { from: Size, to: Size }

// `holds` and `node_prices` have an item for each row of the costs.
pub data Group { holds: List<Bool>, price: Int }
pub data Prices { node_prices: List<Int>, groups: List<Group> }

// The tree's levels alternate, and its root is outer. An inner blossom is matched to its one child.
type Label = outer | inner | unreached

// A single node counts as a blossom too, and has the same position as that node.
type Blossom {
  members: List<Size>,
  // The one member that isn't matched to another member.
  base: Size,
  // An odd cycle of smaller blossoms, starting with the one that holds the base. `links[i]` leads
  // from `ring[i]` to the next, and is matched if i is odd.
  ring: List<Size> = [],
  links: List<Edge> = [],
  price: Int = 0,
  label: Label = :unreached,
  // Leads to this blossom's parent in the tree.
  up: Edge? = none,
}

type Step = augment(Edge) | grow(Edge) | expand(blossom: Size) | shrink(Edge)

// Every list but `nodes` and `blossoms` has an item for each row of `costs`.
type Search {
  nodes: [Size],
  costs: [List<Int>],
  blossoms: List<Blossom>,
  mates: List<Size?>,
  // The outermost blossom that holds the node.
  tops: List<Size>,
  // The total price of the node and of every blossom that holds it.
  totals: List<Int>,
  // The outer node that it has the least slack to.
  nearest: List<Size?>,
}

// Returns the matched edges, in the order of `nodes`, and the prices that they ended with.
// `costs[a][b]` is the cost of matching a with b. It has to equal `costs[b][a]`, and can't be
// negative.
pub fn solve(nodes: [Size], costs: [List<Int>]) -> (List<Edge>, Prices) {
  require nodes.size % 2 == 0

  var search = Search {
    nodes,
    costs,
    blossoms: List.filled_by(costs.size, node => Blossom { members: [node], base: node }),
    mates: List.filled(costs.size, none),
    tops: List.filled_by(costs.size, node => node),
    totals: List.filled(costs.size, 0),
    nearest: List.filled(costs.size, none),
  }

  for node in nodes {
    if search.mates[node] is none { search.match_one_more(node) }
  }

  (search.matched_edges(), search.prices())
}

fn Search.prices(self) -> Prices {
  var groups = List<Group>()
  for blossom in @blossoms[@costs.size..] {
    if blossom.price == 0 { continue }
    var holds = List.filled(@costs.size, false)
    for member in blossom.members { holds[member] = true }
    groups.push(Group { holds, price: blossom.price })
  }

  Prices { node_prices: @blossoms[..@costs.size].map(node => node.price), groups }
}

fn Search.matched_edges(self) -> List<Edge> {
  var edges = List<Edge>(), is_listed = List.filled(@costs.size, false)
  for node in @nodes {
    if is_listed[node] { continue }
    edges.push(Edge { from: node, to: @mate_of(node) })
    is_listed[@mate_of(node)] = true
  }

  edges
}

fn Edge.reversed(self) -> Edge { Edge { from: @to, to: @from } }
fn Search.mate_of(self, node: Size) -> Size { @mates[node] else panic("this node is matched") }

// This is right only for nodes in different blossoms.
fn Search.slack(self, a: Size, b: Size) -> Int { 2 * @costs[a][b] - @totals[a] - @totals[b] }

fn Search.match_one_more(edit self, root: Size) {
  for node in @nodes {
    @blossoms[@tops[node]].label = :unreached
    @nearest[node] = none
  }

  @attach(@tops[root], :outer, none)
  loop {
    (change, step) = @next_step()
    @move_prices(change)
    match step {
      :augment(edge) => return @augment(edge)
      :grow(edge) => @grow(edge)
      :expand(blossom) => @expand(blossom)
      :shrink(edge) => @shrink(edge)
    }
  }
}

// Ties are common between players, and the simplest step keeps the tree small.
table Step.effort(self) -> Int {
  :augment(_) => 0
  :grow(_)    => 1
  :expand(_)  => 2
  :shrink(_)  => 3
}

// Returns the smallest change of prices that allows a step, and that step.
fn Search.next_step(self) -> (Int, Step) {
  var best: (Int, Step)? = none
  for node in @nodes {
    (change, step) = @step_at(node) else continue
    if best is some((least, chosen)) and (least, chosen.effort()) <= (change, step.effort()) {
      continue
    }

    best = (change, step)
  }

  best else panic("an even, complete graph has another unmatched node")
}

fn Search.step_at(self, node: Size) -> (Int, Step)? {
  top = @tops[node]
  if @blossoms[top].label is :inner {
    return if top == node { none } else { (@blossoms[top].price, :expand(top)) }
  }

  edge = Edge { from: try @nearest[node], to: node }
  slack = @slack(node, edge.from)

  // Both ends of this edge get dearer. All totals in a tree have one parity, so the slack is even.
  if @blossoms[top].label is :outer { return (slack / 2, :shrink(edge)) }
  (slack, if @mates[node] is none { :augment(edge) } else { :grow(edge) })
}

fn Search.move_prices(edit self, change: Int) {
  for node in @nodes {
    edit top = @blossoms[@tops[node]]
    amount = match top.label {
      :outer => change
      :inner => -change
      :unreached => continue
    }

    @totals[node] += amount
    if node == top.base { top.price += amount }
  }
}

fn Search.attach(edit self, blossom: Size, label: Label, up: Edge?) {
  @blossoms[blossom].label = label
  @blossoms[blossom].up = up
  if label is :outer { @offer_members(blossom) }
}

// Tells every other node that these have just become outer.
fn Search.offer_members(edit self, blossom: Size) {
  for member in copy @blossoms[blossom].members {
    for node in @nodes { @offer(member, node) }
  }
}

fn Search.offer(edit self, outer: Size, node: Size) {
  if @tops[outer] == @tops[node] { return }
  if @nearest[node] is some(known) and @slack(node, known) <= @slack(node, outer) { return }
  @nearest[node] = outer
}

// Adds the blossom at the end of this edge to the tree, along with the one that it's matched to.
fn Search.grow(edit self, edge: Edge) {
  inner = @tops[edge.to]
  base = @blossoms[inner].base
  mate = @mate_of(base)
  @attach(inner, :inner, edge.reversed())
  @attach(@tops[mate], :outer, Edge { from: mate, to: base })
}

fn Search.edge_up(self, blossom: Size) -> Edge {
  @blossoms[blossom].up else panic("this isn't the root")
}

fn Search.path_from_root(self, node: Size) -> List<Size> {
  var path: List<Size> = [@tops[node]]
  while @blossoms[path[path.size - 1]].up is some(up) { path.push(@tops[up.to]) }
  path.reversed()
}

// An edge between two outer blossoms closes an odd cycle, which becomes one outer blossom.
fn Search.shrink(edit self, edge: Edge) {
  near = @path_from_root(edge.from)
  far = @path_from_root(edge.to)
  var shared = 1
  while shared < near.size and shared < far.size and near[shared] == far[shared] { shared += 1 }

  fork = near[shared - 1]
  climb = far[shared..].reversed()
  ring = near[shared - 1..] + climb
  var links = near[shared..].map(blossom => @edge_up(blossom).reversed())
  links.push(edge)
  links.extend(climb.map(blossom => @edge_up(blossom)))

  members = ring.flat_map(blossom => @blossoms[blossom].members)
  for member in members { @tops[member] = @blossoms.size }
  base = @blossoms[fork].base
  @blossoms.push(Blossom { members, base, ring, links, label: :outer, up: @blossoms[fork].up })
  for blossom in ring {
    if @blossoms[blossom].label is :inner { @offer_members(blossom) }
  }

  for member in members { @look_outside(member) }
}

// Finds a new nearest node for one whose nearest has joined its own blossom.
fn Search.look_outside(edit self, node: Size) {
  known = @nearest[node] else return
  if @tops[known] != @tops[node] { return }
  @nearest[node] = none
  for other in @nodes {
    if @blossoms[@tops[other]].label is :outer { @offer(other, node) }
  }
}

// Returns the position in this blossom's ring of the part that holds the node.
fn Search.part_with(self, blossom: Size, node: Size) -> Size {
  position = @blossoms[blossom].ring.find_where(part => @blossoms[part].members.has(node))
  position else panic("the node is in this blossom")
}

// Takes apart an inner blossom whose price has run out. The even way round its ring, from where the
// tree enters it to its base, stays in the tree.
fn Search.expand(edit self, blossom: Size) {
  var up = @edge_up(blossom), at = @part_with(blossom, up.from), label = Label.inner
  ring = replace(edit @blossoms[blossom].ring, [])
  links = replace(edit @blossoms[blossom].links, [])
  for part in ring {
    @blossoms[part].label = :unreached
    for member in @blossoms[part].members { @tops[member] = part }
  }

  goes_forward = at % 2 == 1
  loop {
    @attach(ring[at], label, up)
    if at == 0 { return }
    up = if goes_forward { links[at].reversed() } else { links[at - 1] }
    at = if goes_forward { (at + 1) % ring.size } else { at - 1 }
    label = if label is :inner { :outer } else { :inner }
  }
}

// Flips the path from an unmatched node, through this edge, up to the root.
fn Search.augment(edit self, edge: Edge) {
  var link = edge
  loop {
    @join(link, @tops[link.from], @tops[link.to])
    up = @blossoms[@tops[link.from]].up else return
    link = @edge_up(@tops[up.to]).reversed()
  }
}

// Matches this edge, whose ends are in those two blossoms.
fn Search.join(edit self, edge: Edge, from_blossom: Size, to_blossom: Size) {
  @move_base(from_blossom, edge.from)
  @move_base(to_blossom, edge.to)
  @mates[edge.from] = edge.to
  @mates[edge.to] = edge.from
}

// Matches a blossom's members among themselves, all but `base`.
fn Search.move_base(edit self, blossom: Size, base: Size) {
  if @blossoms[blossom].base == base { return }
  start = @part_with(blossom, base)
  ring = @blossoms[blossom].ring[start..] + @blossoms[blossom].ring[..start]
  links = @blossoms[blossom].links[start..] + @blossoms[blossom].links[..start]
  @move_base(ring[0], base)
  for at in 1..ring.size by 2 { @join(links[at], ring[at], ring[at + 1]) }

  @blossoms[blossom].base = base
  @blossoms[blossom].ring = ring
  @blossoms[blossom].links = links
}
