// Lists a tool's deepest safe positions as CSV, in microns.

// `path` has an r for each z from `first_z` on. A row's r holds until the next row, so a cylinder
// takes one row. The last position always has a row, to show where the path ends.
pub fn text(first_z: Int, path: [Int]) -> Text {
  var out = "z,r\n"
  for at, r in path {
    if at == 0 or r != path[at - 1] or at + 1 == path.size { out.add("{first_z + at},{r}\n") }
  }

  out
}
