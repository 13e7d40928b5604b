import ./geometry { Order }
import ./helpers { complaint, id_of, map_three, signs, surveyed }

// Roll, pitch and yaw are in degrees, and positive for port-up, bow-up and bow-starboard.
fn expect_tilt_at_rest(text: Str, sensor: Str, degrees: [F64; 3]) {
  (survey, layout) = surveyed(text)
  found = Calibrated(layout, survey.calibrations).layout.at_rest(id_of(survey, sensor))
  expected = Order.yaw_pitch_roll.tilt(map_three(degrees, angle => angle.to_radians()))
  expect geometry.degrees_between(found.tilt, expected) < 1e-9
  expect found.at == layout.at_rest(id_of(survey, sensor)).at
}

test "corrections add up, each in its own system's signs and before any rounding" {
  text = """
    sensor mru from ref 1 m aft, 0.123 deg port-up
    sensor gnss from mru own-axes 25 m up
    system one origin ref, {signs}, angles deg 0 places
    system two origin ref, axes port aft up, positive starboard-up bow-down bow-port
    calibration 2026-02-01 mru in two roll 0.05 deg, yaw 2 deg
    calibration 2026-01-01 mru in one roll 0.15 deg, pitch -1 deg
    """
  expect_tilt_at_rest(text, "mru", [0.223, -1.0, -2.0])
  expect_tilt_at_rest(text, "gnss", [0.123, 0.0, 0.0])
}

test "a tilt that was found with a pole deployed swings back with it" {
  text = """
    mount pole pivot ref position stowed position deployed 90 deg port-up
    sensor usbl from ref 9 m down on pole with pole deployed
    system nav origin ref, {signs}
    calibration 2026-05-14 usbl in nav with pole deployed yaw 0.6 deg
    """
  expect_tilt_at_rest(text, "usbl", [-90.0, 0.6, 0.0])
}

// Turning the motion sensor to starboard makes the other's roll in its axes a pitch in the ship's.
test "a calibration in another sensor's axes uses them as they were on its date" {
  (date, degrees) = each(("2026-04-01", [0.0, 1.0, 0.0]), ("2026-06-01", [1.0, 0.0, 0.0]))
  text = """
    sensor mru from ref 1 m aft
    sensor sonar from ref 5 m down
    system nav origin ref, {signs}
    system motion origin mru own-axes, {signs}, order roll pitch yaw
    calibration 2026-05-01 sonar in motion roll 1 deg
    calibration {date} mru in nav yaw 90 deg
    """
  expect_tilt_at_rest(text, "sonar", degrees)
}

test "an entry whose middle turn is too steep is refused, counting earlier calibrations" {
  start = """
    sensor camera from ref 88 deg bow-down
    system nav origin ref, {signs}
    system level origin ref, {signs}, order yaw roll pitch
    calibration 2026-02-01 camera in nav pitch -0.6 deg

    """
  steep = "4: the entry's middle turn, its pitch, is beyond 89 deg"
  (earlier, said) = each(
    ("-0.4", "accepted"),
    ("-0.5", "{steep} after the correction"),
    ("-1.1", "{steep} before the correction"),
  )
  expect complaint("{start}calibration 2026-01-01 camera in level pitch {earlier} deg") == said
}
