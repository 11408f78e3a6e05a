// The vibrating tray, which carries pieces to its lip at a speed in proportion to its drive. It
// speeds up at once, but coasts down at a steady rate. Times are in microseconds.
import ../machine { Delay, Drive }

const full_speed_mm_per_micro = 0.0004

pub type Tray {
  coast: F64,  // The time to stop from full speed.
  time: F64 = 0.0,  // The time at which the fields below were last brought up to date.
  pub readonly speed: F64 = 0.0,  // As a fraction of full speed, like the target.
  target: F64 = 0.0,
  to_lip: F64 = 0.0,  // How long the next piece would take to reach the lip at full speed.
}

pub fn Tray.new(coast: Delay) -> Tray { Tray { coast: F64(coast) } }

pub fn Tray.place_next(edit self, mm_from_lip: F64) {
  @to_lip = mm_from_lip / full_speed_mm_per_micro
}

pub fn Tray.set_drive(edit self, now: F64, drive: Drive) {
  @run_until(now)
  @target = F64(drive) / 100.0
  @speed = max(@speed, @target)
}

pub fn Tray.run_until(edit self, now: F64) {
  elapsed = now - @time
  coasting = min(elapsed, @coasting_time())
  speed = if elapsed < @coasting_time() { @speed - elapsed / @coast } else { @target }
  @to_lip -= coasting * (@speed + speed) / 2.0 + (elapsed - coasting) * @target
  (@time, @speed) = (now, speed)
}

// When the next piece will fall, or none if the tray will stop first.
pub fn Tray.next_fall(self) -> F64? {
  if @to_lip <= 0.0 { return @time }

  coasted = @coasting_time() * (@speed + @target) / 2.0
  if @to_lip < coasted {
    final_speed = (@target * @target + 2.0 * (coasted - @to_lip) / @coast).sqrt()
    return @time + 2.0 * @to_lip / (@speed + final_speed)
  }

  if @target == 0.0 { return none }
  @time + @coasting_time() + (@to_lip - coasted) / @target
}

fn Tray.coasting_time(self) -> F64 { (@speed - @target) * @coast }
