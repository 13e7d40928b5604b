// Bounds what a path can gain if it passes no point twice. Finding the best such path takes time
// that's exponential in the number of points, so that's only done for a few.

// Points are numbered from 0, and `from` and `to` differ.
pub data Step { from: Size, to: Size, gain: F64 }

// The gain of a path or a step that doesn't exist.
pub const impossible = -F64.infinity()

// The work of `best_paths` doubles with each point.
const max_exact_points = 12

// For each point, the most that a path which ends there can have. `starts` holds what a path has
// if it starts at each point.
pub fn most_at_ends(starts: [F64], steps: [Step]) -> List<F64> {
  if starts.size <= max_exact_points { return best_paths(starts, steps) }
  best_start = starts.max() else panic("there are many points")
  List.filled(starts.size, best_start + most_gain(starts.size, steps))
}

// Extends the best path through each set of points, to each of them. A set is a number's bits.
fn best_paths(starts: [F64], steps: [Step]) -> List<F64> {
  var best = copy starts
  if steps.is_empty() { return best }
  var gains = [[impossible; max_exact_points]; max_exact_points]
  for step in steps {
    gains[step.from][step.to] = max(gains[step.from][step.to], step.gain)
  }

  var through = List.filled(1 << starts.size, [impossible; max_exact_points])
  for point, start in starts { through[1 << point][point] = start }
  for passed in 0..through.size {
    for last in 0..starts.size {
      total = through[passed][last]
      if total == impossible { continue }
      best[last] = max(best[last], total)
      for next in 0..starts.size {
        if passed & (1 << next) != 0 { continue }
        edit longer = through[passed | (1 << next)][next]
        longer = max(longer, total + gains[last][next])
      }
    }
  }

  best
}

// The work of `within_window` triples with each point that a step can pass over.
const max_span = 4

// The path may start and end anywhere, and may have no steps.
fn most_gain(point_count: Size, steps: [Step]) -> F64 {
  span = steps.map(step => (step.to - step.from).abs()).max() else return 0.0

  // It enters each point at most once.
  var best_into = List.filled(point_count, 0.0)
  for step in steps { best_into[step.to] = max(best_into[step.to], step.gain) }
  if span > max_span { return best_into.sum() }
  min(best_into.sum(), within_window(point_count, steps, span))
}

// A closer bound for steps that only join near neighbors, as along a deck. It's the best choice of
// steps in which no point has over two, and only two points, the path's ends, have one.
fn within_window(point_count: Size, steps: [Step], span: Int) -> F64 {
  // A path joins two points at most once, so only the best step between them counts.
  var gains = List.filled(point_count + span + 1, [impossible; max_span + 1])
  for step in steps {
    edit gain = gains[max(step.from, step.to)][(step.to - step.from).abs()]
    gain = max(gain, step.gain)
  }

  // A window slides over the points, and on past the last. A choice is known by a number in base 3.
  // Its lowest digit counts the steps at the newest point, the next those at the point before, and
  // so on through the window. Its top digit counts the ends that have been left behind.
  oldest_digit = 3.pow(span)
  ends_digit = 3 * oldest_digit
  var best = List.filled(3 * ends_digit, impossible)
  best[0] = 0.0
  for gains_back in gains {
    var slid = List.filled(best.size, impossible)
    for choice, total in best {
      ends = choice / ends_digit + choice / oldest_digit % 3 % 2
      if ends > 2 { continue }
      edit kept = slid[ends * ends_digit + choice % oldest_digit * 3]
      kept = max(kept, total)
    }

    best = slid
    for back in 1..=span {
      digit = 3.pow(back)

      // Going downward adds the step to each choice only once.
      for choice in reverse 0..best.size {
        if choice % 3 == 2 or choice / digit % 3 == 2 { continue }
        best[choice + digit + 1] = max(best[choice + digit + 1], best[choice] + gains_back[back])
      }
    }
  }

  best.max() else panic("there's always a choice")
}
