part of overlap

spec fn along(line: Line, point: Point) -> Int {
  if line.0 == 0 { point.r } else { point.z }
}

spec fn is_on_line(point: Point, line: Line) -> Bool {
  line.0 * point.r - line.1 * point.z == line.2
}

spec fn is_in(point: Point, stretch: Stretch) -> Bool {
  is_on_line(point, stretch.line) and stretch.start <= along(stretch.line, point) <= stretch.end
}

spec fn is_lowest_terms(run: Int, rise: Int) -> Bool {
  (run == 0 and rise == 1)
    or (0 < run <= 2 * max_microns
      and -2 * max_microns <= rise <= 2 * max_microns
      and run.gcd(rise) == 1)
}

spec fn is_stretch_of(stretch: Stretch, side: Edge) -> Bool {
  (line, first) = (stretch.line, stretch.first_corner)
  is_lowest_terms(line.0, line.1)
    and (line.0 == 0) == (side.left.z == side.right.z)
    and is_on_line(side.left, line)
    and is_on_line(side.right, line)
    and stretch.start == min(along(line, side.left), along(line, side.right))
    and stretch.end == max(along(line, side.left), along(line, side.right))
    and (first == side.left or first == side.right)
    and along(line, first) == stretch.start
}

spec fn runs_into(earlier: Stretch, later: Stretch) -> Bool {
  later.line == earlier.line and later.start < earlier.end
}

proof fn on_is_in(point: Point, side: Edge, stretch: Stretch) {
  require is_stretch_of(stretch, side)
  claim is_on(point, side) == is_in(point, stretch)

  spec (run, rise, offset) = stretch.line
  if run != 0 {
    prove gap_above(side, point.z, point.r) * run
      == (offset - (run * point.r - rise * point.z)) * (side.right.z - side.left.z)
  }
}

proof fn reduces(width: Int, height: Int, run: Int, rise: Int) {
  require 0 < width <= 2 * max_microns, -2 * max_microns <= height <= 2 * max_microns
  require width == run * width.gcd(height), height == rise * width.gcd(height)
  claim is_lowest_terms(run, rise)

  spec steps = width.gcd(height)
  spec common = run.gcd(rise)
  divides(common * steps, rise / common, height)
  prove steps % (common * steps) == 0
}

// A fraction's denominator, in lowest terms, divides any other that it can be written with.
proof fn lowest_divides(run: Int, rise: Int, other_run: Int, other_rise: Int) {
  require is_lowest_terms(run, rise), is_lowest_terms(other_run, other_rise), run > 0, other_run > 0
  require run * other_rise == rise * other_run
  claim run <= other_run

  // The common divisor is `other_run` itself, since the fraction is in lowest terms.
  spec common = (run * other_run).gcd(rise * other_run)
  spec factor = common / other_run
  prove common == factor * other_run
  prove run == (run * other_run / common) * factor
  divides(factor, rise * other_run / common, rise)
  prove factor == 1
  divides(run, other_run, run * other_run)
}

proof fn divides(divisor: Int, times: Int, product: Int) {
  require divisor > 0, product == times * divisor
  claim product % divisor == 0
}

proof fn one_line(a: Line, b: Line, point: Point, other: Point) {
  require is_lowest_terms(a.0, a.1), is_lowest_terms(b.0, b.1), point != other
  require is_on_line(point, a), is_on_line(other, a), is_on_line(point, b), is_on_line(other, b)
  claim a == b and along(a, point) != along(a, other)

  prove a.0 * (other.r - point.r) == a.1 * (other.z - point.z)

  if point.z != other.z {
    lowest_divides(a.0, a.1, b.0, b.1)
    lowest_divides(b.0, b.1, a.0, a.1)
  }
}

proof fn overlap_is_shared(sides: [Edge], a: Int, b: Int, earlier: Stretch, later: Stretch) {
  require 0 <= a < sides.size, 0 <= b < sides.size, a != b
  require is_stretch_of(earlier, sides[a]), is_stretch_of(later, sides[b])
  require runs_into(earlier, later), earlier.start <= later.start < later.end
  claim is_on_shared_stretch(sides, later.first_corner)

  spec shorter = if earlier.end < later.end { sides[a] } else { sides[b] }
  spec last = if along(later.line, shorter.left) < along(later.line, shorter.right) {
    shorter.right
  } else {
    shorter.left
  }

  on_is_in(later.first_corner, sides[a], earlier)
  on_is_in(last, sides[a], earlier)
  on_is_in(last, sides[b], later)
}

proof fn shared_is_overlap(
  a: Edge,
  b: Edge,
  first: Stretch,
  second: Stretch,
  point: Point,
  other: Point,
) {
  require is_stretch_of(first, a), is_stretch_of(second, b), share(a, b, point, other)
  claim first.line == second.line and max(first.start, second.start) < min(first.end, second.end)

  on_is_in(point, a, first)
  on_is_in(other, a, first)
  on_is_in(point, b, second)
  on_is_in(other, b, second)
  one_line(first.line, second.line, point, other)
}

proof fn none_is_shared(sides: [Edge], stretches: [Stretch], order: [Int]) {
  require stretches.size == sides.size
  require every at, stretch in stretches {
    is_stretch_of(stretch, sides[at]) and (stretch.start == stretch.end or order.has(at))
  }

  require every at in order { 0 <= at < sides.size }
  require every later in 0..order.size {
    every earlier in 0..later {
      (stretches[order[earlier]].line, stretches[order[earlier]].start)
        <= (stretches[order[later]].line, stretches[order[later]].start)
    }
  }

  require every at in 1..order.size {
    not runs_into(stretches[order[at - 1]], stretches[order[at]])
  }

  claim not doubles_back(sides)

  // A stretch that ran into any later one would run into the next.
  prove every later in 0..order.size {
    every earlier in 0..later {
      not runs_into(stretches[order[earlier]], stretches[order[later]])
    }
  }

  prove every first in 0..sides.size {
    every second in 0..first {
      every point: Point, other: Point { not share(sides[first], sides[second], point, other) }
    }
  } by {
    if share(sides[first], sides[second], point, other) {
      shared_is_overlap(
        sides[first],
        sides[second],
        stretches[first],
        stretches[second],
        point,
        other,
      )
    }
  }
}
