// Everything that's worked out for one part and one rack of tools.
import parallel
import ./cuts { Cut }
import ./geometry { Length }
import ./leftovers { Leftover }
import ./parting
import ./plan { Plan, Step }
import ./planner
import ./stretches
import ./surfaces
import ./tools { Reach, Tool, holds_allowance, holds_part }
import ./workpiece { Workpiece, roughed_radius }

// The report and the pictures are made from a survey. The rules are claimed of its type, so they
// hold of whichever survey they're given.
pub type Survey {
  pub readonly work: Workpiece,
  pub readonly tolerance: Length,
  pub readonly reaches: List<Reach>,
  pub readonly plan: Plan,
  pub readonly leftovers: List<Leftover>,
}
  claim every reach in @reaches { holds_part(@work, reach.surface) }
  claim every reach in @reaches {
    if reach.tool.use == :roughing { holds_allowance(@work, reach.surface) }
  }

  claim holds_part(@work, @plan.surface)
  claim every step in @plan.steps { step.tool < @reaches.size and step.removed > 0 }

  // What remains is what the listed steps leave, and it adds up with what they remove.
  claim plan.is_what_remains(@work, @reaches, @plan.steps, @plan.surface)
  claim @plan.steps.sum(step => step.removed) + @plan.surface.sum()
    == @work.stock.radius * @work.stock.length

  // Each step removes metal that no earlier one did.
  claim every at in 0..@plan.steps.size {
    plan.removes_new(@work, @reaches, @plan.steps[..at], @plan.steps[at].tool)
  }

  // A step is credited with just that metal.
  claim every at, step in @plan.steps {
    step.removed == plan.new_area(@work, @reaches, @plan.steps[..at], step.tool)
  }

  // Roughing comes first, then finishing, then grooving.
  claim plan.keeps_stages(@reaches, @plan.steps)

  // A step's holder warning is true, and no other tool of its stage could have gone there without
  // one.
  claim plan.warns_only_if_stuck(@work, @reaches, @tolerance, @plan.steps)

  // A step is warned of a fallen piece just when it cuts one.
  claim plan.warns_if_parted(@work, @reaches, @plan.steps)

  // No step could be left out of its stage.
  claim every at in 0..@plan.steps.size {
    plan.is_needed(@work, @reaches, @tolerance, @plan.steps, at)
  }

  // No stage leaves its own work to a later one.
  claim every reach in @reaches {
    plan.is_matched(@work, @reaches, @tolerance, @plan.steps, reach)
  }

  // No tool, used or not, would do better by more than the tolerance.
  claim every reach in @reaches {
    every column, left in @plan.surface { left <= reach.surface[column] + @tolerance }
  }

  // Nothing that's left out of tolerance goes unlisted, and no tool could have finished it.
  claim every column, finished in @work.radii {
    if @plan.surface[column] > finished + @tolerance {
      (any leftover in @leftovers { leftover.span.start <= column < leftover.span.end })
        and every reach in @reaches { reach.surface[column] > finished + @tolerance }
    }
  }

  // Each place is listed once, in order, with its true size.
  claim every leftover in @leftovers {
    stretches.is_stretch(@plan.surface, @work.radii, @tolerance, leftover.span)
      and leftovers.is_measured(@work, @plan.surface, leftover)
  }

  claim every at in 1..@leftovers.size {
    stretches.are_apart(@plan.surface, @work.radii, @leftovers[at - 1].span, @leftovers[at].span)
  }

pub fn Survey.new(take work: Workpiece, rack: [Tool], tolerance: Length) -> Survey {
  claim result.work == old work and result.tolerance == tolerance
  claim result.reaches.size == rack.size
  claim every at, tool in rack { result.reaches[at] == tool.reach(result.work) }

  reaches = parallel.map(rack, tool => tool.reach(work))
  chosen = planner.choose(work, reaches, tolerance)
  found = leftovers.find(work, chosen.surface, tolerance)
  Survey { work, tolerance, reaches, plan: chosen, leftovers: found }
}

// The whole allowance is there until a step that isn't roughing begins.
pub proof fn roughing_leaves_allowance(survey: Survey, count: Int) {
  require 0 <= count <= survey.plan.steps.size
  require count == 0 or survey.reaches[survey.plan.steps[count - 1].tool].tool.use == :roughing

  spec done = survey.plan.steps[..count]
  claim holds_allowance(survey.work, plan.surface_after(survey.work, survey.reaches, done))

  prove every step in done { survey.reaches[step.tool].tool.use == :roughing }
  prove every column in 0..survey.work.radii.size {
    plan.radius_after(survey.work, survey.reaches, done, column)
      >= roughed_radius(survey.work, column)
  } by {
    plan.radius_is_lowest(survey.work, survey.reaches, done, column)
  }
}

// If some order of the chosen tools that keeps the stages has no holder warning, nor has the
// survey.
pub proof fn no_warning_is_avoidable(survey: Survey, order: [Step]) {
  require every step in survey.plan.steps { order.any(other => other.tool == step.tool) }
  require every other in order { survey.plan.steps.any(step => step.tool == other.tool) }
  require plan.keeps_stages(survey.reaches, order)
  require every at, other in order {
    plan.is_clear_after(survey.work, survey.reaches, survey.tolerance, order[..at], other.tool)
  }

  claim every step in survey.plan.steps { step.holder_warnings.is_empty() }

  spec steps = survey.plan.steps
  prove every at in 0..steps.size { steps[at].holder_warnings.is_empty() } by {
    if not steps[at].holder_warnings.is_empty() {
      spec place = order.find_where(other => other.tool == steps[at].tool) else 0
      plan.clear_tools_come_first(
        survey.work,
        survey.reaches,
        survey.tolerance,
        steps,
        at,
        order,
        place + 1,
      )
    }
  }
}

// If one step's tool parts the bar at z, a later step that removes any metal beyond has a warning.
pub proof fn no_fallen_piece_is_cut_unwarned(
  survey: Survey,
  earlier: Int,
  later: Int,
  z: Int,
  column: Int,
) {
  spec steps = survey.plan.steps

  require 0 <= earlier < later < steps.size, z < column < survey.work.stock.length
  require parting.breaks_at(survey.work, survey.reaches[steps[earlier].tool].surface, z)
  require plan.radius_after(survey.work, survey.reaches, steps[..later + 1], column)
    < plan.radius_after(survey.work, survey.reaches, steps[..later], column)

  claim steps[later].parted_at is some(named) and named <= z

  plan.radius_is_lowest(survey.work, survey.reaches, steps[..later], z)
  spec before = plan.surface_after(survey.work, survey.reaches, steps[..later])
  prove parting.cuts_past_break(survey.work, before, survey.reaches[steps[later].tool].surface, z)
}

// Where each step cuts.
pub fn Survey.cuts(self) -> List<List<Cut>> {
  claim result.size == @plan.steps.size
  claim every at, listed in result { are_cuts_of(self, at, listed) }

  var found = List<List<Cut>>(), before = @work.stock.fresh_surface()
  for done, step in @plan.steps {
    invariant before == plan.surface_after(@work, @reaches, @plan.steps[..done])
    invariant found.size == done and every at, listed in found { are_cuts_of(self, at, listed) }

    var after = copy before
    surfaces.cut(edit after, @reaches[step.tool].surface)
    found.push(cuts.find(@work, before, after, @tolerance))
    before = after
  }

  found
}

spec fn are_cuts_of(survey: Survey, step: Int, listed: [Cut]) -> Bool {
  before = plan.surface_after(survey.work, survey.reaches, survey.plan.steps[..step])
  after = plan.surface_after(survey.work, survey.reaches, survey.plan.steps[..step + 1])
  cuts.are_listed(survey.work, before, after, survey.tolerance, listed)
}

// Areas are in square microns.
pub fn Survey.removed_area(self) -> Int {
  claim result + @remaining_area() == @work.stock.area()

  @plan.steps.sum(step => step.removed)
}

pub fn Survey.remaining_area(self) -> Int {
  claim @work.radii.sum() <= result <= @work.stock.area()

  @plan.surface.sum()
}
