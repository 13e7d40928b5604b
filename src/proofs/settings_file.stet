// The rules about settings files that compare two calls. The program calls none of these functions.
// They have the shape of those in proofs/layout.stet, which says why.
part of settings_file

// Routes are never averaged: with any other checks and tolerance, a file is the same.
pub fn checks_change_no_setting(
  survey: Survey,
  other: Survey,
  calibrated: Calibrated,
  system: System,
  arrangement: Arrangement,
) -> ProofOnly<Bool> {
  claim if identical(other, Survey { ..survey, checks: other.checks, tolerance: other.tolerance }) {
    result
  }

  before = write(survey, calibrated, system, arrangement)
  after = write(other, calibrated, system, arrangement)
  proof_only(identical(before, after))
}

// Moving mounts leaves the text of a row as it was, unless one of its ends is on one of them.
pub fn other_rows_are_identical(
  survey: Survey,
  layout: Layout,
  system: System,
  entry: Entry,
  first: Arrangement,
  second: Arrangement,
) -> ProofOnly<Bool> {
  claim if layout.stays_put(entry.from, first, second)
      and layout.stays_put(entry.to, first, second) {
    result
  }

  before = row(survey, layout, system, entry, first)
  after = row(survey, layout, system, entry, second)
  proof_only(identical(before, after))
}

// Turning sensors leaves the text of a row as it was, unless it's to one of them or in its axes.
pub fn other_rows_ignore_calibrations(
  survey: Survey,
  first: Layout,
  second: Layout,
  system: System,
  entry: Entry,
  arrangement: Arrangement,
) -> ProofOnly<Bool> {
  claim if first.has_places_of(second)
      and first.has_tilt_of(second, entry.to)
      and (entry.axes == :ship or first.has_tilt_of(second, entry.from)) {
    result
  }

  before = row(survey, first, system, entry, arrangement)
  after = row(survey, second, system, entry, arrangement)
  proof_only(identical(before, after))
}
