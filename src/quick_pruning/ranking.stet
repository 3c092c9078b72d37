// Keeps a library's parts numbered from the most placed down, while parts go and counts change.
// Each change or question costs only the logarithm of the library's size.

// A part is always known by the number that it had at first.
pub type Ranking {
  // A weight-balanced tree, with a node for each part. One more, at the end, stands for no node.
  nodes: List<Node>,
  root: Int,
  // How many times the counts have been changed.
  changes: Int = 0,
}

data Node {
  count: Int,
  // Parts with the same count are in the order of this.
  tie: Int,
  children: [Int; 2],
  // How many parts this node's subtree has, and the sum of their counts.
  size: Int = 0,
  placements: Int = 0,
}

// Picks one of a node's children: the one whose parts come before it, or after.
type Branch = Int where 0 <= it <= 1

const before: Branch = 0
const after: Branch = 1

fn opposite(branch: Branch) -> Branch { 1 - branch }

// Takes how many placements each part has. Parts with the same count keep their order.
pub fn Ranking.new(counts: [Int]) -> Ranking {
  nothing = counts.size
  var made = Ranking {
    nodes: List.filled_by(counts.size + 1, part => Node {
      count: 0,
      tie: part,
      children: [nothing; 2],
    }),
    root: nothing,
  }

  for part, count in counts {
    made.nodes[part].count = count
    made.root = made.inserted(made.root, part)
  }

  made
}

pub fn Ranking.size(self) -> Int { @nodes[@root].size }

pub fn Ranking.count_of(self, part: Int) -> Int { @nodes[part].count }

pub fn Ranking.number_of(self, part: Int) -> Int {
  var at = @root, number = 0
  while at != part {
    branch = @branch_for(part, at)
    if branch == after { number += @child(at, before).size + 1 }
    at = @nodes[at].children[branch]
  }

  number + @child(at, before).size
}

pub fn Ranking.part_at(self, number: Int) -> Int { @find(number).0 }

// Returns how many placements there are of the parts that have this number or a later one.
pub fn Ranking.placements_from(self, number: Int) -> Int { @find(number).1 }

fn Ranking.find(self, number: Int) -> (Int, Int) {
  require 0 <= number < @size()

  var at = @root, left = number, placements = @nodes[@root].placements
  loop {
    earlier = @child(at, before)
    if left == earlier.size { return (at, placements - earlier.placements) }
    if left < earlier.size {
      at = @nodes[at].children[before]
    } else {
      left -= earlier.size + 1
      placements -= earlier.placements + @nodes[at].count
      at = @nodes[at].children[after]
    }
  }
}

pub fn Ranking.remove(edit self, part: Int) { @root = @without(@root, part) }

// Adds to some parts' counts, and leaves the parts as a stable sort would. So one that has gained
// comes after those that already had its new count, and one that has lost comes before them.
pub fn Ranking.add_counts(edit self, gains: Map<Int, Int>) {
  @changes += 1
  ties = gains.map((part, gain) => (part, gain.sign() * @changes * @nodes.size + @number_of(part)))
  for (part, tie) in ties {
    gain = gains[part]
    if gain == 0 { continue }

    @remove(part)
    @nodes[part] = Node { count: @count_of(part) + gain, tie, children: [@nothing(); 2] }
    @root = @inserted(@root, part)
  }
}

fn Ranking.nothing(self) -> Int { @nodes.size - 1 }

fn Ranking.child(self, at: Int, branch: Branch) -> read Node { @nodes[@nodes[at].children[branch]] }

fn Ranking.branch_for(self, part: Int, at: Int) -> Branch {
  (own, other) = (@nodes[part], @nodes[at])
  if (-own.count, own.tie) < (-other.count, other.tie) { before } else { after }
}

// Each of the functions below changes the subtree at `at`, and returns its new root.

fn Ranking.inserted(edit self, at: Int, part: Int) -> Int {
  if at == @nothing() { return @summed(part) }

  branch = @branch_for(part, at)
  @nodes[at].children[branch] = @inserted(@nodes[at].children[branch], part)
  @balanced(at)
}

fn Ranking.without(edit self, at: Int, part: Int) -> Int {
  require at != @nothing()

  if at != part {
    branch = @branch_for(part, at)
    @nodes[at].children[branch] = @without(@nodes[at].children[branch], part)
    return @balanced(at)
  }

  (earlier, later) = (@nodes[at].children[before], @nodes[at].children[after])
  if later == @nothing() { return earlier }

  var next = later
  while @nodes[next].children[before] != @nothing() { next = @nodes[next].children[before] }
  @nodes[next].children = [earlier, @without(later, next)]
  @balanced(next)
}

// Neither branch of a node may weigh over 3 times the other, where a weight is a size plus 1.
fn Ranking.balanced(edit self, at: Int) -> Int {
  heavy = if @child(at, before).size > @child(at, after).size { before } else { after }
  if @child(at, heavy).size + 1 <= 3 * (@child(at, opposite(heavy)).size + 1) { return @summed(at) }

  child = @nodes[at].children[heavy]
  if @child(child, opposite(heavy)).size + 1 >= 2 * (@child(child, heavy).size + 1) {
    @nodes[at].children[heavy] = @rotated(child, opposite(heavy))
  }

  @rotated(at, heavy)
}

// The child on this branch takes its parent's place.
fn Ranking.rotated(edit self, at: Int, branch: Branch) -> Int {
  child = @nodes[at].children[branch]
  @nodes[at].children[branch] = @nodes[child].children[opposite(branch)]
  @nodes[child].children[opposite(branch)] = @summed(at)
  @summed(child)
}

fn Ranking.summed(edit self, at: Int) -> Int {
  @nodes[at].size = @child(at, before).size + 1 + @child(at, after).size
  @nodes[at].placements =
    @child(at, before).placements + @count_of(at) + @child(at, after).placements
  at
}
