// The simulated hardware: the tray, the beams and the gate, for the filling of one bottle.
import random
import ../machine { Beam, Deadline, Delay, Edge, GateTimer, Outputs, Time }
import ./hopper { Run, Stock }
import ./tray { Tray }

// Where the pieces really went. The firmware never sees this.
pub data Truth { tablets: Size = 0, fragments: Size = 0, held: Size = 0 }

// A run that's in the beams. There's only ever one, since the chute is faster than the tray.
type Passage { end: Time, shades: [u32; 2] }

type Falling { reaches_gate: Time, is_whole: Bool }

pub type Rig {
  stock: Stock,
  rng: random.Rng,
  tray: Tray,
  gate_delay: Delay,
  now: Time = 0,
  outputs: Outputs = Outputs { drive: 0, gate: GateTimer {} },
  passage: Passage? = none,
  falling: Deque<Falling> = Deque(),
  pub readonly truth: Truth = Truth {},
}

pub fn Rig.new(stock: Stock, take rng: random.Rng, coast: Delay, gate_delay: Delay) -> Rig {
  var rig = Rig { stock, rng, tray: Tray(coast), gate_delay }
  rig.tray.place_next(stock.draw_gap(edit rig.rng))
  rig
}

pub fn Rig.write(edit self, outputs: Outputs) {
  // The firmware can't move the gate in the past.
  require is_settable(@outputs.gate.open_at, outputs.gate.open_at, @now)
  require is_settable(@outputs.gate.shut_at, outputs.gate.shut_at, @now)

  if outputs.drive != @outputs.drive { @tray.set_drive(F64(@now), outputs.drive) }
  @outputs = outputs
}

fn is_settable(current: Deadline?, wanted: Deadline?, now: Time) -> Bool {
  wanted == current or (current is none and wanted is some(time) and time >= now)
}

// Returns none if no edge will come unless the drive changes.
pub fn Rig.next_edge_at(self) -> Time? {
  if @passage is some(passage) { return passage.end }
  round_up(try @tray.next_fall())
}

pub fn Rig.is_at_rest(self) -> Bool { @falling.is_empty() and @next_edge_at() is none }

pub fn Rig.run_until(edit self, now: Time, interrupt: fn(Edge)) {
  require now >= @now

  while @next_edge_at() is some(at) and at <= now {
    if @passage.take() is some(passage) {
      for beam in Beam.all {
        interrupt(Edge { at, beam, change: :cleared(passage.shades[Int(beam)]) })
      }
    } else {
      @start_fall(@tip_next_run(at), at)
      for beam in Beam.all { interrupt(Edge { at, beam, change: :darkened }) }
    }
  }

  while @falling.first() is some(piece) and piece.reaches_gate <= now {
    @land(piece)
    _ = @falling.pop_front()
  }

  @now = now
}

fn Rig.tip_next_run(edit self, at: Time) -> Run {
  @tray.run_until(F64(at))
  run = @stock.draw_run(edit @rng, @tray.speed)
  @tray.place_next(run.length + @stock.draw_gap(edit @rng))
  run
}

fn Rig.start_fall(edit self, run: Run, at: Time) {
  jitter = F64(machine.fall_jitter_percent) / 100.0
  micros_per_mm = F64(machine.micros_per_mm) * hopper.uniform(edit @rng, 1.0 - jitter, 1.0 + jitter)
  for piece in run.pieces[..run.size] {
    drop_time = round_up((F64(machine.drop_mm) + piece.middle) * micros_per_mm)
    @falling.push_back(Falling { reaches_gate: at + drop_time, is_whole: piece.is_whole })
  }

  @passage = Passage {
    end: at + round_up(run.length * micros_per_mm),
    shades: [
      u32(round_up(run.front_area * micros_per_mm)),
      u32(round_up(run.side_area * micros_per_mm)),
    ],
  }
}

fn Rig.land(edit self, piece: Falling) {
  commanded_by = piece.reaches_gate - @gate_delay
  has_opened = @outputs.gate.open_at is some(opening) and opening <= commanded_by
  has_shut = @outputs.gate.shut_at is some(shutting) and shutting <= commanded_by
  if has_shut or not has_opened {
    @truth.held += 1
  } else if piece.is_whole {
    @truth.tablets += 1
  } else {
    @truth.fragments += 1
  }
}

fn round_up(number: F64) -> Int {
  number.ceil().to_int() else panic("the simulation is finite")
}
