// Everything that's worked out for one part and one rack of tools.
import parallel
import ./geometry { Length }
import ./leftovers { Leftover }
import ./plan { Plan }
import ./rubbing { Rub }
import ./tools { Reach, Tool, holds_part }
import ./workpiece { Workpiece }

pub data Survey {
  work: Workpiece,
  tolerance: Length,
  reaches: List<Reach>,
  plan: Plan,
  leftovers: List<Leftover>,
  rubs: List<Rub>,
}

pub fn Survey.new(take work: Workpiece, rack: [Tool], tolerance: Length) -> Survey {
  claim holds_part(result.work, result.plan.surface)
  claim result.removed_area() + result.remaining_area() == result.work.stock.area()

  reaches = parallel.map(rack, tool => tool.reach(work))
  chosen = plan.choose(work, reaches, tolerance)
  found = leftovers.find(work, chosen.surface, tolerance)
  rubs = rubbing.find(work, reaches, chosen.steps, tolerance)
  Survey { work, tolerance, reaches, plan: chosen, leftovers: found, rubs }
}

// Areas are in square microns.
pub fn Survey.removed_area(self) -> Int { @plan.steps.sum(step => step.removed) }
pub fn Survey.remaining_area(self) -> Int { @plan.surface.sum() }
