// The tray is at 400 mm/s when its drive is changed, at time 0. Returns milliseconds.
fn fall_after_change(coast: Delay, drive: Drive, mm_from_lip: F64) -> F64? {
  var tray = Tray(coast)
  tray.place_next(mm_from_lip)
  tray.set_drive(0.0, 100)
  tray.set_drive(0.0, drive)
  tray.next_fall().map(micros => micros.round() / 1000.0)
}

test "speed follows the drive" {
  expect fall_after_change(0, 100, 40.0) == 100.0
  expect fall_after_change(0, 25, 40.0) == 400.0
  expect fall_after_change(0, 0, 0.1) is none
}

test "a tray that takes 200 ms to stop carries pieces 40 mm more" {
  expect fall_after_change(200_000, 0, 30.0) == 100.0
  expect fall_after_change(200_000, 0, 40.1) is none
  expect fall_after_change(200_000, 50, 50.0) == 200.0
}

test "looking at the tray partway doesn't change when a piece falls" {
  var tray = Tray(200_000)
  tray.place_next(50.0)
  tray.set_drive(0.0, 100)
  tray.set_drive(0.0, 50)
  tray.run_until(each(40_000.0, 100_000.0, 150_000.0))
  expect tray.next_fall().map(micros => micros.round()) == 200_000.0
}
