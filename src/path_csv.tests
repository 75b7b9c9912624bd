import ./models/path_model { positions_visited }

expect text(-2, [7, 7, 7, 4, 3, 3, 3]) == "z,r\n-2,7\n1,4\n2,3\n4,3\n"

type Height = Int where -1 <= it <= 1  // With so few, neighbors are often level.

test "the rows give back every position" (first_z: i16, heights: List<Height>) {
  path = heights.map(r => Int(r))
  expect positions_visited(text(first_z, path))
    == List.filled_by(path.size, at => (first_z + at, path[at]))
}
