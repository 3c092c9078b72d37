import random
import /src/designs { from_plain, random_design }

// Returns what a library says of each holder that's left, with the parts under their new numbers.
fn Library.described(self) -> List<(List<Int>, List<Int>, Int)> {
  left = List.filled_by(@holder_count(), holder => holder).filter(holder => @has(holder))
  left.map(holder => {
    var holders = List<Int>(), inner = List<Int>()
    if holder < @part_count() {
      @each_holder(holder, other => holders.push(left.partition_point(each => each < other)))
      expect @ranking.count_of(holder) == holders.size
    }

    @each_inner(holder, other => inner.push(left.partition_point(each => each < other)))
    (holders.sorted(), inner.sorted(), @correction_bits[holder])
  })
}

test "after a part is dissolved, a library is that of the design without it" (seed: u32) {
  var rng = random.new(seed), font = from_plain(random_design(seed))
  var library = Library(font, font.recipes), left = List.filled_by(font.parts.size, part => part)
  while not left.is_empty() {
    number = rng.below(left.size)
    font.keep_only(List.filled_by(left.size, part => part).filter(part => part != number))
    library.dissolve(left.remove(number))
    _ = library.rank()
    expect library.described() == Library(font, font.recipes).described()
  }
}
