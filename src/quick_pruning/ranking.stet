// Keeps a library's parts numbered from the most placed down, while parts go and counts change.
// Each change or question costs only the logarithm of the library's size.

// A part is always known by the number that it had at first.
pub type Ranking {
  // A weight-balanced tree, with a node for each part. One more, at the end, stands for no node.
  nodes: List<Node>,
  root: Int,
  // How many times the counts have been changed.
  changes: Int = 0,
}

data Node {
  count: Int,
  // Parts with the same count are in the order of this.
  tie: Int,
  children: [Int; 2],
  // How many parts this node's subtree has, and the sum of their counts.
  size: Int = 0,
  placements: Int = 0,
}

// Picks a child. The one on side 0 comes before its parent.
type Side = Int where 0 <= it <= 1

// Takes how many placements each part has. Parts with the same count keep their order.
pub fn Ranking.new(counts: [Int]) -> Ranking {
  nothing = counts.size
  var made = Ranking {
    nodes: List.filled_by(counts.size + 1, part => Node {
      count: 0,
      tie: part,
      children: [nothing; 2],
    }),
    root: nothing,
  }

  for part, count in counts {
    made.nodes[part].count = count
    made.root = made.inserted(made.root, part)
  }

  made
}

pub fn Ranking.size(self) -> Int { @nodes[@root].size }

pub fn Ranking.count_of(self, part: Int) -> Int { @nodes[part].count }

pub fn Ranking.number_of(self, part: Int) -> Int {
  var at = @root, number = 0
  while at != part {
    side = @side_for(part, at)
    if side == 1 { number += @child(at, 0).size + 1 }
    at = @nodes[at].children[side]
  }

  number + @child(at, 0).size
}

pub fn Ranking.part_at(self, number: Int) -> Int { @find(number).0 }

// Returns how many placements there are of the parts that have this number or a later one.
pub fn Ranking.placements_from(self, number: Int) -> Int { @find(number).1 }

fn Ranking.find(self, number: Int) -> (Int, Int) {
  require 0 <= number < @size()

  var at = @root, left = number, placements = @nodes[@root].placements
  loop {
    earlier = @child(at, 0)
    if left == earlier.size { return (at, placements - earlier.placements) }
    if left < earlier.size {
      at = @nodes[at].children[0]
    } else {
      left -= earlier.size + 1
      placements -= earlier.placements + @nodes[at].count
      at = @nodes[at].children[1]
    }
  }
}

pub fn Ranking.remove(edit self, part: Int) { @root = @without(@root, part) }

// Adds to some parts' counts, and leaves the parts as a stable sort would. So one that has gained
// comes after those that already had its new count, and one that has lost comes before them.
pub fn Ranking.add_counts(edit self, gains: Map<Int, Int>) {
  @changes += 1
  ties = gains.map((part, gain) => (part, gain.sign() * @changes * @nodes.size + @number_of(part)))
  for (part, tie) in ties {
    gain = gains[part]
    if gain == 0 { continue }

    @remove(part)
    @nodes[part] = Node { count: @count_of(part) + gain, tie, children: [@nothing(); 2] }
    @root = @inserted(@root, part)
  }
}

fn Ranking.nothing(self) -> Int { @nodes.size - 1 }

fn Ranking.child(self, at: Int, side: Side) -> read Node { @nodes[@nodes[at].children[side]] }

fn Ranking.side_for(self, part: Int, at: Int) -> Side {
  (own, other) = (@nodes[part], @nodes[at])
  if (-own.count, own.tie) < (-other.count, other.tie) { 0 } else { 1 }
}

// Each of the functions below changes the subtree at `at`, and returns its new root.

fn Ranking.inserted(edit self, at: Int, part: Int) -> Int {
  if at == @nothing() { return @summed(part) }

  side = @side_for(part, at)
  @nodes[at].children[side] = @inserted(@nodes[at].children[side], part)
  @balanced(at)
}

fn Ranking.without(edit self, at: Int, part: Int) -> Int {
  require at != @nothing()

  if at != part {
    side = @side_for(part, at)
    @nodes[at].children[side] = @without(@nodes[at].children[side], part)
    return @balanced(at)
  }

  (earlier, later) = (@nodes[at].children[0], @nodes[at].children[1])
  if later == @nothing() { return earlier }

  var next = later
  while @nodes[next].children[0] != @nothing() { next = @nodes[next].children[0] }
  @nodes[next].children = [earlier, @without(later, next)]
  @balanced(next)
}

// Neither side of a node may weigh over 3 times the other, where a weight is a size plus 1.
fn Ranking.balanced(edit self, at: Int) -> Int {
  heavy: Side = if @child(at, 0).size > @child(at, 1).size { 0 } else { 1 }
  if @child(at, heavy).size + 1 <= 3 * (@child(at, 1 - heavy).size + 1) { return @summed(at) }

  child = @nodes[at].children[heavy]
  if @child(child, 1 - heavy).size + 1 >= 2 * (@child(child, heavy).size + 1) {
    @nodes[at].children[heavy] = @rotated(child, 1 - heavy)
  }

  @rotated(at, heavy)
}

// The child on this side takes its parent's place.
fn Ranking.rotated(edit self, at: Int, side: Side) -> Int {
  child = @nodes[at].children[side]
  @nodes[at].children[side] = @nodes[child].children[1 - side]
  @nodes[child].children[1 - side] = @summed(at)
  @summed(child)
}

fn Ranking.summed(edit self, at: Int) -> Int {
  @nodes[at].size = @child(at, 0).size + 1 + @child(at, 1).size
  @nodes[at].placements = @child(at, 0).placements + @count_of(at) + @child(at, 1).placements
  at
}
