// The report's holder warnings, which are about a step's cut. Stock doesn't stop a tool, but a
// holder can't cut, so this finds the cuts that can't be made without running the holder into some.
// The rows of `--path` are checked separately, in path_warnings.stet.
import ./geometry { Length, Span, all_stay_above }
import ./holders
import ./stretches
import ./surfaces
import ./tools { Reach, holds_part, spares }
import ./workpiece { Workpiece }

part proofs/step_warnings

// Starting from the surface `before`, the tool can make its cut, to within the tolerance, from
// positions where its holder is free.
pub spec fn is_clear(work: Workpiece, reach: Reach, before: [Int], tolerance: Int) -> Bool {
  every column, reached in reach.surface {
    before[column] <= reached + tolerance
      or can_cut(work, reach, before, column, reached + tolerance)
  }
}

spec fn can_cut(work: Workpiece, reach: Reach, before: [Int], column: Int, level: Int) -> Bool {
  any at in 0..reach.path.size {
    any r: Int { cuts_freely(work, reach, before, at, r, column, level) }
  }
}

// At its position `at` along the bar, and backed out to `r`, the tool takes this column down to
// `level` with its holder free.
spec fn cuts_freely(
  work: Workpiece,
  reach: Reach,
  before: [Int],
  at: Int,
  r: Int,
  column: Int,
  level: Int,
) -> Bool {
  z = reach.tool.positions(work).start + at
  r >= reach.path[at]
    and holder_is_free(work, reach, before, z, r)
    and not all_stay_above(reach.tool.cutter.sides, column - z, level + 1 - r)
}

// With the tool's origin at (z, r), its holder is outside all uncut stock that outlasts the step.
spec fn holder_is_free(work: Workpiece, reach: Reach, before: [Int], z: Int, r: Int) -> Bool {
  every column, finished in work.radii {
    left = min(before[column], reach.surface[column])
    left <= finished or all_stay_above(reach.tool.holder.sides, column - z, left - r)
  }
}

// Where the cutter is working while its holder meets stock, if the step starts from `before`.
pub fn find(work: Workpiece, reach: Reach, before: [Int], tolerance: Length) -> List<Span> {
  proved require holds_part(work, reach.surface),
    holds_part(work, before),
    tools.fits_path(work, reach)
  claim result.is_empty() == is_clear(work, reach, before, tolerance)

  var after = copy before, left_freely = copy before
  surfaces.cut(edit after, reach.surface)

  // Metal that outlasts the step is in the holder's way, whatever order the cuts are made in.
  path = holders.raised_path(work, reach, after)
  freely_cut = reach.tool.surface_after(work, path)
  surfaces.cut(edit left_freely, freely_cut)
  prove every column, reached in reach.surface {
    if before[column] > reached + tolerance {
      (freely_cut[column] <= reached + tolerance)
        == can_cut(work, reach, before, column, reached + tolerance)
    }
  } by {
    cut_from_path(work, reach, before, after, path, column, freely_cut[column], reached + tolerance)
  }

  found = stretches.find(left_freely, after, tolerance)

  // A warning starts at a column that can't be cut freely.
  prove every span in found {
    before[span.start] > reach.surface[span.start] + tolerance
      and not can_cut(work, reach, before, span.start, reach.surface[span.start] + tolerance)
  }

  found
}
