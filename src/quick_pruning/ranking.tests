import random

fn Ranking.height_from(self, at: Int) -> Int {
  if at == @nothing() { return 0 }
  1 + max(@height_from(@nodes[at].children[before]), @height_from(@nodes[at].children[after]))
}

test "a ranking is what sorting again after each change would give" (seed: u32) {
  var rng = random.new(seed)
  var counts = List.filled_by(rng.below(60), _ => rng.below(4))
  var ranking = Ranking(counts), expected = List.filled_by(counts.size, part => part)
  while not expected.is_empty() {
    expected.sort_by(part => -counts[part])
    expect ranking.size() == expected.size
    for number, part in expected {
      expect ranking.part_at(number) == part and ranking.number_of(part) == number
      expect ranking.count_of(part) == counts[part]
      expect ranking.placements_from(number) == expected[number..].sum(later => counts[later])
    }

    ranking.remove(expected.remove(rng.below(expected.size)))
    var gains = Map<Int, Int>()
    for part in rng.sample(expected, min(rng.below(5), expected.size)) {
      gain = rng.between(-min(counts[part], 2), 2)
      gains[part] = gain
      counts[part] += gain
    }

    ranking.add_counts(gains)
  }

  expect ranking.size() == 0
}

test "the tree stays shallow, though parts come in order and go from one place" {
  share = each(0, 1, 2)
  var ranking = Ranking(List.filled(3000, 1))
  while ranking.size() > 1 {
    // Each level has at most 3/4 of the weight of the one above.
    if ranking.size() % 100 == 0 {
      expect 2 * ranking.height_from(ranking.root) <= 5 * u64(ranking.size()).bit_width()
    }

    ranking.remove(ranking.part_at((ranking.size() - 1) * share / 2))
    ranking.add_counts(Map.of_pairs([(ranking.part_at(ranking.size() - 1), 1)]))
  }
}
