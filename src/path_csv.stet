// Lists a tool's deepest safe positions as CSV, in microns.

// `path` has an r for each z from `first_z` on. A row's r holds until the next row, so a cylinder
// takes one row. The last position always has a row, to show where the path ends.
pub fn text(first_z: Int, path: [Int]) -> Text {
  var out = "z,r\n"
  for at, r in path {
    if at == 0 or r != path[at - 1] or at + 1 == path.size { out.add("{first_z + at},{r}\n") }
  }

  out
}

expect text(-2, [7, 7, 7, 4, 3, 3, 3]) == "z,r\n-2,7\n1,4\n2,3\n4,3\n"

type Height = Int where -1 <= it <= 1  // With so few, neighbors are often level.

test "the rows give back every position" (first_z: i16, heights: List<Height>) {
  path = heights.map(r => Int(r))
  var restored = List<Int>()
  for row in text(first_z, path).lines()[1..] {
    [z, r] = row.split(',').filter_map(cell => cell.to_int()) else panic("a row has two numbers")
    if restored.last() is some(held) { restored.grow_to(z - first_z, held) }
    expect z == first_z + restored.size
    restored.push(r)
  }

  expect restored == path
}
