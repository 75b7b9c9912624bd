// Everything that's worked out for one part and one rack of tools.
import parallel
import ./geometry { Length }
import ./leftovers { Leftover }
import ./plan { Plan }
import ./rubbing { Rub }
import ./tools { Reach, Tool, holds_part }
import ./workpiece { Workpiece }

pub data Survey {
  work: Workpiece,
  tolerance: Length,
  reaches: List<Reach>,
  plan: Plan,
  leftovers: List<Leftover>,
  rubs: List<Rub>,
}

pub fn Survey.new(take work: Workpiece, rack: [Tool], tolerance: Length) -> Survey {
  claim result.work == old work and result.reaches.size == rack.size
  claim every at, tool in rack { result.reaches[at] == tool.reach(result.work) }
  claim holds_part(result.work, result.plan.surface)
  claim result.removed_area() + result.remaining_area() == result.work.stock.area()

  // Nothing that's left out of tolerance goes unlisted, and no tool could have finished it.
  claim every column, finished in result.work.radii {
    if result.plan.surface[column] > finished + tolerance {
      (any leftover in result.leftovers { leftover.span.start <= column < leftover.span.end })
        and every reach in result.reaches { reach.surface[column] > finished + tolerance }
    }
  }

  claim every leftover in result.leftovers {
    leftovers.is_stretch(result.plan.surface, result.work.radii, tolerance, leftover.span)
  }

  reaches = parallel.map(rack, tool => tool.reach(work))
  chosen = plan.choose(work, reaches, tolerance)
  found = leftovers.find(work, chosen.surface, tolerance)
  rubs = rubbing.find(work, reaches, chosen.steps, tolerance)
  Survey { work, tolerance, reaches, plan: chosen, leftovers: found, rubs }
}

// Areas are in square microns.
pub fn Survey.removed_area(self) -> Int { @plan.steps.sum(step => step.removed) }
pub fn Survey.remaining_area(self) -> Int { @plan.surface.sum() }
