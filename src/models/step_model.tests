// A slow model of one step: what it removes, and which warnings it gets. It backs the tool out a
// micron at a time until its holder is free.
import ../plan { Step }
import ../stretches
import ../survey { Survey }
import ../tools { Reach, Tool }
import ../workpiece { Workpiece }
import ./shape_model { heights_in }

pub fn fresh_stock(work: Workpiece) -> List<Int> { work.radii.map(_ => Int(work.stock.radius)) }

// What's left of the surface `before` once a tool has cut down to `reached`.
pub fn after_cut(before: [Int], reached: [Int]) -> List<Int> {
  List.filled_by(before.size, column => min(before[column], reached[column]))
}

fn holder_meets(work: Workpiece, metal: [Int], tool: Tool, z: Int, r: Int) -> Bool {
  for column, radius in metal {
    for edge in tool.holder.sides {
      for (over, under) in heights_in(edge.left, edge.right, column - z) {
        if radius > work.radii[column] and over + r * under < radius * under { return true }
      }
    }
  }

  false
}

// How far a tool has to come out from (z, r) for its holder to clear uncut metal.
pub fn holder_depth(work: Workpiece, metal: [Int], tool: Tool, z: Int, r: Int) -> Int {
  var depth = 0
  while holder_meets(work, metal, tool, z, r + depth) { depth += 1 }
  depth
}

// Takes away what the cutter removes by going in to (z, r).
pub fn plunge(work: Workpiece, edit metal: [Int], tool: Tool, z: Int, r: Int) {
  for edge in tool.cutter.sides {
    for column in 0..metal.size {
      for (over, under) in heights_in(edge.left, edge.right, column - z) {
        metal[column] = max(min(metal[column], r + over.floor_div(under)), work.radii[column])
      }
    }
  }
}

// What a step would leave of `before` if its holder had to stay out of `after`.
fn cut_freely(work: Workpiece, reach: Reach, before: [Int], after: [Int]) -> List<Int> {
  var left = copy before
  for at, deepest in reach.path {
    z = reach.tool.positions(work).start + at
    r = deepest + holder_depth(work, after, reach.tool, z, deepest)
    plunge(work, edit left, reach.tool, z, r)
  }

  left
}

// The tool's step, if it starts from `before`, and the surface that it leaves.
pub fn model_step(survey: Survey, tool: Size, before: [Int]) -> (Step, List<Int>) {
  reach = survey.reaches[tool]
  after = after_cut(before, reach.surface)
  left = cut_freely(survey.work, reach, before, after)

  // Finding the stretches is proved.
  spans = stretches.find(left, after, survey.tolerance)
  var step = Step { tool, removed: before.sum() - after.sum(), holder_warnings: spans }
  if break_in(survey.work, before) is some(z) and after[z..] != before[z..] { step.parted_at = z }
  (step, after)
}

// Where a bar with this surface is cut through, so that some of the part falls off.
pub fn break_in(work: Workpiece, surface: [Int]) -> Int? {
  for column, left in surface {
    if left == 0 and work.radii[column + 1..].sum() > 0 { return column }
  }

  none
}
