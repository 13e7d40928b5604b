import random

fn best_from(passed: [Size], steps: [Step]) -> F64 {
  var best = 0.0
  for step in steps {
    if step.from != passed.last() or passed.has(step.to) { continue }
    best = max(best, step.gain + best_from(passed + [step.to], steps))
  }

  best
}

test "no path gains more than the bound" (seed: Int) {
  var rng = random.new(seed), steps = List<Step>()
  span = rng.between(1, 6)
  for _ in 0..rng.below(40) {
    (from, to) = (rng.below(8), rng.below(8))
    if 1 <= (to - from).abs() <= span {
      steps.push(Step { from, to, gain: F64(rng.between(-5, 9)) })
    }
  }

  for start in 0..8 { expect best_from([start], steps) <= most_gain(8, steps) }
}

fn walk(passed: [Size], total: F64, steps: [Step], edit best: [F64]) {
  last = passed[passed.size - 1]
  best[last] = max(best[last], total)
  for step in steps {
    if step.from != last or passed.has(step.to) { continue }
    walk(passed + [step.to], total + step.gain, steps, edit best)
  }
}

test "the bound at each end is never too small, and is exact for up to a dozen points" (seed: Int) {
  size = each(1, 2, 5, 12, 13, 15)
  var rng = random.new(seed), steps = List<Step>()
  for _ in 0..rng.below(30) {
    (from, to) = (rng.below(size), rng.below(size))
    if from != to { steps.push(Step { from, to, gain: F64(rng.between(-5, 9)) }) }
  }

  starts =
    List.filled_by(size, _ => if rng.chance(0.3) { impossible } else { F64(rng.between(-5, 9)) })
  var best = List.filled(size, impossible)
  for point, start in starts { walk([point], start, steps, edit best) }
  bounds = most_at_ends(starts, steps)
  for point, bound in bounds { expect best[point] <= bound }
  if size <= 12 { expect bounds == best }
}

test "a path can't turn back, fork or jump a gap" {
  there_and_back = [Step { from: 0, to: 1, gain: 5.0 }, Step { from: 1, to: 0, gain: 4.0 }]
  expect most_gain(2, there_and_back) == 5.0
  expect most_gain(4, [1, 2, 3].map(to => Step { from: 0, to, gain: 1.0 })) == 2.0
  expect most_gain(4, there_and_back + [Step { from: 2, to: 3, gain: 3.0 }]) == 5.0
}
