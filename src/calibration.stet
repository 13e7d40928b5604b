// Applies the corrections that patch tests found, to a copy of the surveyed layout. Only settings
// use that copy. Routes and drawings use the surveyed one, since they're about the housing.
import time { Date }
import ./conventions { max_middle_degrees }
import ./geometry { Tilt }
import ./layout { Layout }
import ./statements { Mistake }
import ./survey { Calibration, Measurement, PointId }

// A calibration that has taken effect, and the tilt at rest that it left its sensor with.
pub data Applied { date: Date, sensor: PointId, tilt: Tilt }

pub type Calibrated { pub readonly layout: Layout, pub readonly applied: List<Applied> }

// Applies each calibration on top of those before it.
pub fn Calibrated.new(surveyed: Layout, calibrations: [Calibration]) -> Calibrated {
  // No point moves, and only a calibrated sensor turns.
  claim if succeeds {
    result.layout.has_places_of(surveyed) and every point: PointId {
      calibrations.any(calibration => calibration.entry.to == point)
        or result.layout.has_tilt_of(surveyed, point)
    }
  }

  // Each is applied once, in the order given.
  claim if succeeds { lists(result.applied, calibrations) }
  claim if calibrations.is_empty() { succeeds and identical(result.layout, surveyed) }

  var calibrated = Calibrated { layout: surveyed, applied: [] }
  for calibration in calibrations { calibrated.apply(calibration) }

  calibrated
}

spec fn lists(applied: [Applied], calibrations: [Calibration]) -> Bool {
  applied.size == calibrations.size and every at, calibration in calibrations {
    applied[at].date == calibration.date and applied[at].sensor == calibration.entry.to
  }
}

// Leaves out the calibrations after `last_day`, but still refuses a mistake in one of those.
pub fn as_of(surveyed: Layout, calibrations: [Calibration], last_day: Date?) -> Calibrated {
  claim if succeeds { Calibrated.new(surveyed, calibrations) returned _ }
  claim if succeeds { result.layout.has_places_of(surveyed) }

  // Just those up to that day are applied, and the day itself counts.
  claim if succeeds {
    match last_day {
      some(day) => lists(result.applied, calibrations.filter(one => not (day < one.date)))
      none => lists(result.applied, calibrations)
    }
  }

  with_all = Calibrated(surveyed, calibrations)
  day = last_day else return with_all
  Calibrated(surveyed, calibrations.filter(calibration => calibration.date <= day))
}

fn Calibrated.apply(edit self, calibration: Calibration) {
  // It moves no point, and turns no other.
  claim @layout.has_places_of(old @layout)
  claim every point: PointId {
    point == calibration.entry.to or @layout.has_tilt_of(old @layout, point)
  }

  sensor = calibration.entry.to
  tilt = corrected_tilt(@layout, calibration)
  @layout.set_tilt(sensor, tilt)
  @applied.push(Applied { date: calibration.date, sensor, tilt })
}

// The corrected entry is a new measurement of the sensor's tilt, so it's followed like any other.
fn corrected_tilt(layout: Layout, calibration: Calibration) -> Tilt {
  Calibration { line, entry, arrangement, corrections, .. } = calibration
  system = calibration.conventions
  tilt = system.corrected(layout.measure(entry, arrangement).tilt, corrections) catch steep {
    middle = "the entry's middle turn, its {system.order.turns[1].name},"
    message = "{middle} is beyond {max_middle_degrees} deg {steep.name} the correction"
    fail Mistake { line, message }
  }

  measurement = Measurement {
    line,
    from: entry.from,
    axes: entry.axes,
    offset: none,
    tilt,
    arrangement,
  }

  layout.follow(layout.at_rest(entry.from), measurement, entry.to).tilt
}
