// A slow model of a whole sequence: which tools each stage keeps, and the order of their steps.
import ../plan { Step }
import ../survey { Survey }
import ../tools { Use }
import ../workpiece { Workpiece }
import ./step_model { break_in, fresh_stock, model_step }

pub const stages = [Use.roughing, Use.finishing, Use.grooving]

// The tools of one stage, in the rack's order.
pub fn tools_of(survey: Survey, stage: Use) -> List<Size> {
  List
    .filled_by(survey.reaches.size, tool => Size(tool))
    .filter(tool => (survey.reaches[tool].tool.use else :finishing) == stage)
}

// What's left of fresh stock in this column, once it's cut down to each of these surfaces.
pub fn left_by(work: Workpiece, surfaces: [List<Int>], column: Int) -> Int {
  surfaces.map(surface => surface[column]).min() else work.stock.radius
}

// The `used` surfaces come within the tolerance of `all` of them, and finish whatever those do.
pub fn does_the_job(work: Workpiece, all: [List<Int>], used: [List<Int>], tolerance: Int) -> Bool {
  for column, finished in work.radii {
    (best, left) = (left_by(work, all, column), left_by(work, used, column))
    if left > best + tolerance or best <= finished + tolerance < left { return false }
  }

  true
}

pub fn can_do_stage(survey: Survey, stage: Use, before: [Int], used: [Size]) -> Bool {
  all = tools_of(survey, stage).map(tool => survey.reaches[tool].surface) + [copy before]
  surfaces = used.map(tool => survey.reaches[tool].surface) + [copy before]
  does_the_job(survey.work, all, surfaces, survey.tolerance)
}

// The step that goes next, of these tools, which are in the rack's order.
fn model_next(survey: Survey, unused: [Size], before: [Int]) -> Step? {
  options = unused.map(tool => model_step(survey, tool, before).0)
  clear = options.filter(option => option.holder_warnings.is_empty())
  safest = if clear.is_empty() { options } else { clear }
  whole =
    safest.filter(option => break_in(survey.work, survey.reaches[option.tool].surface) is none)
  allowed = if whole.is_empty() { safest } else { whole }
  most = allowed.map(option => option.removed).max()
  allowed.first_where(option => option.removed == most)
}

// Tries to drop each tool in this order, and then takes the rest a step at a time.
fn model_choice(survey: Survey, stage: Use, before: [Int], order: [Step]) -> List<Step> {
  var kept = tools_of(survey, stage)
  for option in order {
    rest = kept.filter(other => other != option.tool)
    if can_do_stage(survey, stage, before, rest) { kept = rest }
  }

  var steps = List<Step>(), surface = copy before
  while model_next(survey, kept, surface) is some(step) {
    surface = model_step(survey, step.tool, surface).1
    kept.retain(tool => tool != step.tool)
    steps.push(step)
  }

  steps
}

fn model_stage(survey: Survey, stage: Use, before: [Int]) -> List<Step> {
  options = tools_of(survey, stage).map(tool => model_step(survey, tool, before).0)
  weakest_first = options.reversed().sorted_by(option => option.removed)
  warned = weakest_first.filter(option => not option.holder_warnings.is_empty())
  clear = weakest_first.filter(option => option.holder_warnings.is_empty())
  first = model_choice(survey, stage, before, weakest_first)
  second = model_choice(survey, stage, before, warned + clear)
  is_better = second.count(step => not step.holder_warnings.is_empty())
    < first.count(step => not step.holder_warnings.is_empty())
  if is_better { second } else { first }
}

pub fn model_steps(survey: Survey) -> List<Step> {
  var steps = List<Step>(), surface = fresh_stock(survey.work)
  for stage in stages {
    added = model_stage(survey, stage, surface)
    for step in added { surface = model_step(survey, step.tool, surface).1 }
    steps.append(added)
  }

  steps
}

// Tries every order of the unused tools that keeps the stages, for one with no holder warning.
pub fn has_clear_order(survey: Survey, unused: [Size], before: [Int]) -> Bool {
  by_stage = stages.map(stage => tools_of(survey, stage).filter(tool => unused.has(tool)))
  due = by_stage.first_where(tools_left => not tools_left.is_empty()) else return true
  due.any(tool => {
    (step, after) = model_step(survey, tool, before)
    step.holder_warnings.is_empty()
      and has_clear_order(survey, unused.filter(other => other != tool), after)
  })
}
