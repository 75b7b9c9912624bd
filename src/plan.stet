// What a sequence of steps is, and the rules that it has to follow. planner.stet makes one.
import ./geometry { Span }
import ./parting
import ./step_warnings
import ./tools { Reach, holds_part }
import ./workpiece { Workpiece }

part proofs/plan

// `tool` is a position in the list of reaches, and `removed` is in square microns. Each of the
// `holder_warnings` is a span that the tool can't cut without its holder meeting uncut stock. If
// the step cuts a piece that has dropped off, `parted_at` is the lowest z where the bar was parted.
pub data Step { tool: Size, removed: Int, holder_warnings: List<Span> = [], parted_at: Int? = none }

// `surface` is the radius that's left in each column after the last step.
pub data Plan { steps: List<Step>, surface: List<Int> }

// The plan's surface is the lowest of the stock's and its tools', in every column.
pub spec fn is_what_remains(
  work: Workpiece,
  reaches: [Reach],
  steps: [Step],
  surface: [Int],
) -> Bool {
  every column in 0..surface.size {
    (every step in steps { surface[column] <= reaches[step.tool].surface[column] })
      and (surface[column] == work.stock.radius
        or any step in steps { surface[column] == reaches[step.tool].surface[column] })
  }
}

// Somewhere, the tool gets below the stock, and below every tool of the earlier steps.
pub spec fn removes_new(work: Workpiece, reaches: [Reach], earlier: [Step], tool: Int) -> Bool {
  any column in 0..work.radii.size {
    reaches[tool].surface[column] < work.stock.radius and every step in earlier {
      reaches[tool].surface[column] < reaches[step.tool].surface[column]
    }
  }
}

// The radius in this column once these steps are done.
pub spec fn radius_after(work: Workpiece, reaches: [Reach], steps: [Step], column: Int) -> Int {
  last = steps.last() else return work.stock.radius
  before = radius_after(work, reaches, steps[..steps.size - 1], column)
  min(before, radius_by(work, reaches, last.tool, column))
}

// A tool that isn't there leaves the stock as it is.
spec fn radius_by(work: Workpiece, reaches: [Reach], tool: Int, column: Int) -> Int {
  reach = reaches.get(tool) else return work.stock.radius
  reach.surface.get(column) else work.stock.radius
}

// The area that the step's tool takes from what the earlier steps left.
pub spec fn new_area(work: Workpiece, reaches: [Reach], earlier: [Step], tool: Int) -> Int {
  range_list(0, work.radii.size).sum(column => {
    max(radius_after(work, reaches, earlier, column) - radius_by(work, reaches, tool, column), 0)
  })
}

// After the earlier steps, the tool can make its cut without its holder meeting uncut stock.
pub spec fn is_clear_after(
  work: Workpiece,
  reaches: [Reach],
  tolerance: Int,
  earlier: [Step],
  tool: Int,
) -> Bool {
  step_warnings.is_clear(work, reaches[tool], surface_after(work, reaches, earlier), tolerance)
}

pub spec fn surface_after(work: Workpiece, reaches: [Reach], steps: [Step]) -> [Int] {
  range_list(0, work.radii.size).map(column => radius_after(work, reaches, steps, column))
}

// The place of the tool's stage in the order of stages.
pub spec fn rank(reaches: [Reach], tool: Int) -> Int { Int(reaches[tool].tool.stage()) }

// No step comes after one of a later stage.
pub spec fn keeps_stages(reaches: [Reach], steps: [Step]) -> Bool {
  every at, step in steps {
    every earlier in 0..at {
      rank(reaches, steps[earlier].tool) <= rank(reaches, step.tool)
    }
  }
}

// A step has holder warnings just when its holder would meet uncut stock, and only has some if the
// tool of each later step in its stage would have had some in its place.
pub spec fn warns_only_if_stuck(
  work: Workpiece,
  reaches: [Reach],
  tolerance: Int,
  steps: [Step],
) -> Bool {
  every at, step in steps {
    step.holder_warnings.is_empty()
        == is_clear_after(work, reaches, tolerance, steps[..at], step.tool)
      and (step.holder_warnings.is_empty() or every later in at..steps.size {
        rank(reaches, steps[later].tool) != rank(reaches, step.tool)
          or not is_clear_after(work, reaches, tolerance, steps[..at], steps[later].tool)
      })
  }
}

// A step has a `parted_at` just when it cuts beyond where the earlier steps have cut the bar
// through.
pub spec fn warns_if_parted(work: Workpiece, reaches: [Reach], steps: [Step]) -> Bool {
  every at, step in steps {
    before = surface_after(work, reaches, steps[..at])
    parting.is_lowest_break(work, before, reaches[step.tool].surface, step.parted_at)
  }
}

// Without the step at `skipped`, its stage would leave some column more than the tolerance above
// what one of the stage's tools could reach, or unfinished though one could finish it.
pub spec fn is_needed(
  work: Workpiece,
  reaches: [Reach],
  tolerance: Int,
  steps: [Step],
  skipped: Int,
) -> Bool {
  stage = rank(reaches, steps[skipped].tool)
  any column, finished in work.radii {
    any reach in reaches {
      Int(reach.tool.stage()) == stage
        and falls_short(work.stock.radius, finished, reach.surface[column], tolerance)
        and every at, step in steps {
          at == skipped
            or rank(reaches, step.tool) > stage
            or falls_short(
              reaches[step.tool].surface[column],
              finished,
              reach.surface[column],
              tolerance,
            )
        }
    }
  }
}

// By the end of this tool's stage, it would do no better by more than the tolerance, and finish
// nothing more.
pub spec fn is_matched(
  work: Workpiece,
  reaches: [Reach],
  tolerance: Int,
  steps: [Step],
  reach: Reach,
) -> Bool {
  every column, finished in work.radii {
    not falls_short(work.stock.radius, finished, reach.surface[column], tolerance)
      or any step in steps {
        rank(reaches, step.tool) <= Int(reach.tool.stage())
          and not falls_short(
            reaches[step.tool].surface[column],
            finished,
            reach.surface[column],
            tolerance,
          )
      }
  }
}

spec fn falls_short(left: Int, finished: Int, reachable: Int, tolerance: Int) -> Bool {
  left > reachable + tolerance or reachable <= finished + tolerance < left
}

// The surface is what the steps leave, and each is credited with the new metal that it removes.
pub spec fn adds_up(work: Workpiece, reaches: [Reach], steps: [Step], surface: [Int]) -> Bool {
  holds_part(work, surface)
    and (every reach in reaches { holds_part(work, reach.surface) })
    and (every step in steps { step.tool < reaches.size and step.removed > 0 })
    and is_what_remains(work, reaches, steps, surface)
    and steps.sum(step => step.removed) + surface.sum() == work.stock.radius * work.stock.length
    and (every at in 0..steps.size { removes_new(work, reaches, steps[..at], steps[at].tool) })
    and (every column, left in surface { left == radius_after(work, reaches, steps, column) })
    and every at, step in steps {
      step.removed == new_area(work, reaches, steps[..at], step.tool)
    }
}
