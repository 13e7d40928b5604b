import random
import ./helpers { loaded }
import ./pivot_model

test "the gap that's found is the model's widest, at a point and position that have it" (
  seed: Int,
) {
  var rng = random.new(seed)
  for _ in 0..40 {
    rig = pivot_model.drawn(edit rng)
    (survey, layout) = loaded(rig.text(0.0))
    gap = widest_gap(layout, survey.points, survey.checks[0], Tolerance { length: 0, degrees: 0.0 })
      else panic("the check is off")
    point = survey.points[gap.point].name.trim_prefix("p").to_int() else panic("it's numbered")
    meters = gap.nanometers() / 1e9
    expect (rig.gaps()[point][gap.position] - meters).abs() < 1e-6
    expect rig.gaps().all(gaps => gaps.all(other => other < meters + 1e-6))
  }
}
