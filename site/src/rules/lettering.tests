expect typeset("h1?", 1).rows == [
  "#...#...#....###.",
  "#...#..##...#...#",
  "#...#...#.......#",
  "#####...#......#.",
  "#...#...#.....#..",
  "#...#...#........",
  "#...#..###....#..",
]

expect can_print("It’s 5:30!") and not can_print("café")
expect typeset(" é ", 2).rows.is_empty()

// Eight letters would be 144 pods wide at a scale of 3.
expect typeset("happy birthday", 4).scale == 2

test "any message fits on the wall" (lengths: List<u8>) {
  message = lengths.map(length => "W".repeat(length % 30)).join(" ").first_bytes(longest_message)
  Stencil { rows, scale } = typeset(message, each(1..=4))
  expect rows.size * scale <= 83 and rows.all(row => row.size * scale <= 133)
}
