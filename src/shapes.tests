test "shapes keep their numbers as the table grows, even if their hashes are equal" {
  hashes = each(1, 1000)
  var table = Shapes()
  for round in 0..2 {
    for number in 0..100 {
      summary = Summary { width: 8, height: 2, pixels: 3, hash: u32(number % hashes) }
      rows = [u64(number), 1]
      expect table.find(summary, rows) == if round == 0 { none } else { some(u32(number)) }
      expect table.add(summary, rows) == u32(number) and table.rows_of(number) == rows
    }
  }
}
