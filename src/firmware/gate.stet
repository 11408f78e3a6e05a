// Times the holding gate, which opens and shuts once for each bottle. It has no sensor, so where a
// piece went is worked out from the time of its shadow.
must not panic

import ../machine { Deadline, Delay, GateTimer, Time, longest_drop, shortest_drop }
import ./shadows { Shadow }

pub type Destination = bottle | held | unsure

pub type Gate {
  pub readonly delay: Delay,
  pub readonly timer: GateTimer = GateTimer {},
  busy_until: Deadline = 0,  // By this time, all that was routed to the bottle has gone through.
}
  // A move that has been set is never changed.
  claim every method {
    (old @timer.open_at is none or @timer.open_at == old @timer.open_at)
      and (old @timer.shut_at is none or @timer.shut_at == old @timer.shut_at)
  }

  // Once the opening is set, nothing changes where a piece that has been routed lands.
  claim every method { old @timer.open_at is none or @keeps_routes_of(old self) }

pub fn Gate.new(delay: Delay) -> Gate { Gate { delay } }

spec fn Gate.is_open_at(self, time: Int) -> Bool {
  has_opened = @timer.open_at is some(opening) and time >= opening + @delay
  has_shut = @timer.shut_at is some(shutting) and time >= shutting + @delay
  has_opened and not has_shut
}

spec fn Gate.moves_between(self, first: Int, last: Int) -> Bool {
  (@timer.open_at is some(opening) and first < opening + @delay <= last)
    or (@timer.shut_at is some(shutting) and first < shutting + @delay <= last)
}

// Whether `destination` is right for the piece that cast a shadow, however fast it falls.
pub spec fn Gate.sends(self, shadow: Shadow, destination: Destination) -> Bool {
  (earliest, latest) = (shadow.start + shortest_drop, shadow.end + longest_drop)
  match destination {
    :bottle => latest < @busy_until and every arrival in earliest..=latest { @is_open_at(arrival) }
    :held => every arrival in earliest..=latest { not @is_open_at(arrival) }
    :unsure => @moves_between(earliest, latest)
  }
}

pub spec fn Gate.keeps_routes_of(self, earlier: Gate) -> Bool {
  every shadow: Shadow {
    every destination: Destination {
      if earlier.sends(shadow, destination) { @sends(shadow, destination) }
    }
  }
}

pub fn Gate.open(edit self, at: Deadline) {
  proved require @timer == GateTimer {}

  @timer.open_at = at
}

// Shuts the gate as soon as it can.
pub fn Gate.shut(edit self, now: Time) {
  proved require @timer.shut_at is none

  // It never shuts on a tablet that has been counted.
  claim every time in 0..@busy_until {
    if (old self).is_open_at(time) { @is_open_at(time) }
  }

  claim @timer.shut_at is some(at) and at >= now

  @timer.shut_at = max(now, @busy_until - @delay)
}

pub fn Gate.route(edit self, shadow: Shadow) -> Destination {
  claim @sends(shadow, result)
  claim @timer == old @timer and @busy_until >= old @busy_until

  earliest = shadow.start + shortest_drop
  latest = shadow.end + longest_drop
  open_at = @timer.open_at else return :held
  if latest < open_at + @delay { return :held }
  if @timer.shut_at is some(shut_at) {
    if earliest >= shut_at + @delay { return :held }
    if latest >= shut_at + @delay { return :unsure }
  }

  if earliest < open_at + @delay { return :unsure }
  @busy_until = max(@busy_until, latest + 1)
  :bottle
}
