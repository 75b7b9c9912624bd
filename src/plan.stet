// Chooses a short sequence of tools, and adds up what each removes.
import ./geometry { Length }
import ./tools { Reach, holds_part }
import ./workpiece { Workpiece }

// `tool` is a position in the list of reaches, and `removed` is in square microns.
pub data Step { tool: Size, removed: Int }

// `surface` is the radius that's left in each column after the last step.
pub data Plan { steps: List<Step>, surface: List<Int> }

pub fn choose(work: Workpiece, reaches: [Reach], tolerance: Length) -> Plan {
  sequence(work, reaches, needed_tools(work, reaches, tolerance))
}

// The most that may be left in a column where a tool could get down to `reached`. If that finishes
// the part then the plan has to, and otherwise it has to come near.
fn allowed_radius(finished: Int, reached: Int, tolerance: Length) -> Int {
  if reached <= finished + tolerance { finished + tolerance } else { reached + tolerance }
}

// Starts with every tool, and drops each that the rest can do without. Those that remove the least
// go first, and of two that remove the same, the one that's listed later.
fn needed_tools(work: Workpiece, reaches: [Reach], tolerance: Length) -> List<Size> {
  var best = List.filled(work.stock.length, Int(work.stock.radius))
  for reach in reaches { cut(edit best, reach.surface) }
  goals = List.filled_by(best.size, at => allowed_radius(work.radii[at], best[at], tolerance))

  var kept = List.filled_by(reaches.size, tool => Size(tool))
  left_by = reaches.map(reach => reach.surface.sum())
  for tool in kept.sorted_by(each => (-left_by[each], -each)) {
    others = kept.filter(other => other != tool)
    if meets_goals(work, reaches, others, goals) { kept = others }
  }

  kept
}

fn meets_goals(work: Workpiece, reaches: [Reach], chosen: [Size], goals: [Int]) -> Bool {
  for column, goal in goals {
    if work.stock.radius <= goal { continue }
    if not chosen.any(tool => reaches[tool].surface[column] <= goal) { return false }
  }

  true
}

// Roughs before it finishes: each step takes the tool that removes the most of what's left.
fn sequence(work: Workpiece, reaches: [Reach], chosen: [Size]) -> Plan {
  var surface = List.filled(work.stock.length, Int(work.stock.radius)), steps = List<Step>()
  loop {
    step = largest_step(surface, reaches, chosen) else break
    cut(edit surface, reaches[step.tool].surface)
    steps.push(step)
  }

  Plan { steps, surface }
}

// Returns none if no tool would remove anything new.
fn largest_step(surface: [Int], reaches: [Reach], chosen: [Size]) -> Step? {
  chosen
    .map(tool => Step { tool, removed: area_above(surface, reaches[tool].surface) })
    .filter(step => step.removed > 0)
    .max_by(step => step.removed)
}

// The area that's under `upper` and over `lower`.
pub fn area_above(upper: [Int], lower: [Int]) -> Int {
  require upper.size == lower.size

  var area = 0
  for column, radius in upper { area += max(radius - lower[column], 0) }
  area
}

// Takes a surface down to a tool's, wherever that's lower.
pub fn cut(edit surface: [Int], reached: [Int]) {
  require surface.size == reached.size

  for column in 0..surface.size { surface[column] = min(surface[column], reached[column]) }
}
