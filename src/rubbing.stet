// Only the part and the chuck stop a tool, but a holder can't cut, so stock that's in its way
// matters too. This finds the cuts that a step can't make without running its holder into some.
import ./geometry { Length, Span, span_of }
import ./leftovers
import ./plan { Step }
import ./slide { Ground }
import ./tools { Reach, air }
import ./workpiece { Workpiece }

// `step` counts from 0, and `span` is where the cutter is working.
pub data Rub { step: Size, span: Span }

pub fn find(work: Workpiece, reaches: [Reach], steps: [Step], tolerance: Length) -> List<Rub> {
  var rubs = List<Rub>(), surface = List.filled(work.stock.length, Int(work.stock.radius))
  for at, step in steps {
    reach = reaches[step.tool]
    var without_rubbing = copy surface
    plan.cut(edit surface, reach.surface)

    // Metal that outlasts the step is in the holder's way, whatever order the cuts are made in.
    plan.cut(edit without_rubbing, reach.tool.surface_after(work, path_over(work, reach, surface)))
    for span in leftovers.stretches(without_rubbing, surface, tolerance) {
      rubs.push(Rub { step: at, span })
    }
  }

  rubs
}

// The tool's path, raised wherever its holder would be inside `metal`. Finished columns are left
// out, since the path clears the part already, and may touch it below their rounded radii.
fn path_over(work: Workpiece, reach: Reach, metal: [Int]) -> List<Int> {
  (tool, count) = (reach.tool, reach.path.size)
  span = span_of(tool.holder.sides)
  first = tool.positions(work).start
  start = first + span.start
  levels = List.filled_by(count + span.size(), at => {
    column = start + at
    if 0 <= column < metal.size and metal[column] > work.radii[column] {
      metal[column]
    } else {
      air
    }
  })

  ground = Ground { start, levels }
  heights = slide.resting_heights(tool.holder.sides, ground, first, count, tool.full_plunge())
  List.filled_by(count, at => max(heights[at], reach.path[at]))
}
