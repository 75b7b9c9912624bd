// Reads the rows of `--path` back, and runs them on a slow model of the bar, as a control would.
import ../tools { Tool }
import ../workpiece { Workpiece }
import ./step_model { holder_depth, plunge }

pub fn parse_rows(csv: Str) -> List<(Int, Int)> {
  csv.lines()[1..].map(row => {
    [z, r] = row.split(',').filter_map(cell => cell.to_int()) else panic("a row has two numbers")
    (z, r)
  })
}

// Each (z, r) that the rows take the tool to. A row's r holds until the next row.
pub fn positions_visited(csv: Str) -> List<(Int, Int)> {
  var visited = List<(Int, Int)>()
  for (z, r) in parse_rows(csv) {
    while visited.last() is some((last_z, held)) and last_z + 1 < z {
      visited.push((last_z + 1, held))
    }

    visited.push((z, r))
  }

  visited
}

// Cuts the metal as a tool's rows would. Returns the warnings that they should come with, which are
// for the metal that's then left.
pub fn run_rows(work: Workpiece, edit metal: [Int], tool: Tool, csv: Str, tolerance: Int) -> Text {
  visited = positions_visited(csv)
  for (z, r) in visited { plunge(work, edit metal, tool, z, r) }

  depths = visited.map(((z, r)) => (z, holder_depth(work, metal, tool, z, r)))
  var warnings = ""
  for run in depths.split_where(((_, depth)) => depth <= tolerance) {
    deepest = run.map(((_, depth)) => depth).max() else continue
    warnings.add(warning_line(run[0].0, run[run.size - 1].0, deepest))
  }

  warnings
}

pub fn warning_line(first_z: Int, last_z: Int, depth: Int) -> Text {
  place = "from z {first_z} to {last_z}"
  "lathe: warning: {place}, the holder is up to {depth} microns into uncut stock\n"
}
