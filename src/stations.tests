import ./models/path_model { parse_rows }
import ./path_csv
import ./samples { AnyTool, AnyWork, Small }

fn leveled(path: [Int], first_z: Int, spacing: Spacing) -> List<Int> {
  var held = copy path
  level(edit held, first_z, spacing)
  held
}

test "a tool goes in at the station after a drop, and comes out at the one before a rise" {
  expect leveled([9, 9, 5, 5, 5, 5, 5, 5, 7, 7], 0, 3) == [9, 9, 9, 5, 5, 5, 7, 7, 7, 7]
}

test "a rise that's just at a station doesn't lift the stretch before it" {
  expect leveled([5, 5, 5, 7, 7, 9], 0, 3) == [5, 5, 5, 7, 7, 9]
}

test "a tool clears a ridge between two stations" {
  expect leveled([5, 8, 5, 5, 5, 5, 5], 0, 3) == [8, 8, 8, 5, 5, 5, 5]
}

test "stations are at zero and at negative multiples too" {
  expect leveled([9, 8, 7, 6, 5, 4, 3, 2], -5, 3) == [9, 9, 7, 7, 7, 4, 4, 2]
}

test "a spacing of 1 changes nothing" (path: List<Int>, first_z: i16) {
  expect leveled(path, first_z, 1) == path
}

test "each r of a leveled path agrees with a search between the stations" (
  path: List<Int>,
  first_z: i8,
) {
  spacing = each(2, 3, 7, max_microns)
  listed = List
    .filled_by(path.size, at => at)
    .filter(at => at == 0 or at == path.size - 1 or (first_z + at) % spacing == 0)
  for at, r in leveled(path, first_z, spacing) {
    start = listed.last_where(station => station <= at) else panic("the first is a station")
    end = listed.first_where(station => station > at) else path.size
    expect path[start..end].max() == r
  }
}

test "rows are in order, at stations, and never too deep while they hold" (
  any_work: AnyWork,
  any_tool: AnyTool,
  extra: Small,
) {
  (work, tool, spacing) = (any_work.build(), any_tool.build("any"), 1 + extra)
  (first, last) = (tool.positions(work).start, tool.positions(work).end - 1)
  deepest = tool.deepest_path(work)
  rows = parse_rows(path_csv.text(first, held_reach(work, tool, spacing).path))
  expect rows[0].0 == first and rows.last() == (last, deepest[last - first])
  for at, (z, r) in rows[..rows.size - 1] {
    next_z = rows[at + 1].0
    expect z < next_z and deepest[z - first..next_z - first].max() == r
    if at > 0 { expect z % spacing == 0 and r != rows[at - 1].1 }
  }
}
