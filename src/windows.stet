// The largest value in each window that slides along a list, in time that doesn't depend on the
// window's width.

// Item `at` of the result is the largest of `values[at..at + width]`.
pub fn maxima(values: [Int], width: Int) -> List<Int> {
  require 1 <= width <= values.size
  claim result.size == values.size - width + 1
  claim every at in 0..result.size { is_largest(result[at], values, at, at + width) }

  count = values.size - width + 1
  var largest = List.filled(count, 0), start = 0

  // The windows that begin in one block of `width` items all hold the block's last item. So a scan
  // to each side of that item serves them all.
  while start < count {
    invariant every at in 0..min(start, count) { is_largest(largest[at], values, at, at + width) }

    end = start + width
    var best = values[end - 1]
    for at in reverse start..end {
      invariant is_largest(best, values, min(at, end - 1), end)
      invariant every done in at..min(end, count) { is_largest(largest[done], values, done, end) }

      best = max(best, values[at])
      if at < count { largest[at] = best }
    }

    best = values[end - 1]
    for at in start..min(end, count) {
      invariant is_largest(best, values, end - 1, max(at + width - 1, end))

      best = max(best, values[at + width - 1])
      largest[at] = max(largest[at], best)
    }

    start = end
  }

  largest
}

pub spec fn is_largest(value: Int, values: [Int], start: Int, end: Int) -> Bool {
  0 <= start
    and end <= values.size
    and every at in start..end { values[at] <= value }
    and any at in start..end { values[at] == value }
}

expect maxima([3, 1, 4, 1, 5, 9, 2, 6], 3) == [4, 4, 5, 9, 9, 9]

test "each window agrees with a plain search" (values: List<Int>) {
  for width in 1..=values.size {
    for at, largest in maxima(values, width) { expect values[at..at + width].max() == largest }
  }
}
