// Joins the two beams' edges into shadows. A shadow lasts from the first beam's darkening until
// both beams are clear again.
must not panic

import ../machine { Beam, Edge, Time }

// A duration in microseconds, or an area in the units of a beam's shade. The upper bound keeps the
// arithmetic within 64 bits, and no falling piece comes near it.
pub type Measure = Int where 1 <= it <= 1 << 30

pub data Shape { duration: Measure, area: Measure }
pub data Shadow { start: Time, end: Time, shape: Shape } where shape.duration == end - start

pub type Progress =
  | unfinished
  | finished(Shadow)
  | garbled  // No piece falling through both beams would make these edges.

type BeamState { is_dark: Bool = false, shade: u32 = 0 }

pub type Tracker { beams: [BeamState; 2] = [BeamState {}; 2], start: Time = 0 }

pub fn Tracker.new() -> Tracker { Tracker {} }

spec fn Tracker.is_blocked(self, beam: Beam) -> Bool { @beams[Int(beam)].is_dark }

pub fn Tracker.is_dark(self) -> Bool {
  claim result == (@is_blocked(:front) or @is_blocked(:side))

  @beams[0].is_dark or @beams[1].is_dark
}

pub fn Tracker.add(edit self, edge: Edge) -> Progress {
  // Each beam is as its latest edge left it, and an edge that doesn't change its beam is garbled.
  claim every beam: Beam {
    @is_blocked(beam)
      == if beam == edge.beam { edge.change is :darkened } else { (old self).is_blocked(beam) }
  }

  claim if @is_blocked(edge.beam) == (old self).is_blocked(edge.beam) { result is :garbled }

  // No spell of darkness ends unreported, and a shadow spans the whole of one.
  claim if result is :unfinished { @is_dark() }
  claim @start == if (old self).is_dark() { old @start } else { edge.at }
  claim if result is :finished(shadow) {
    (old self).is_dark() and not @is_dark() and shadow.start == @start and shadow.end == edge.at
  }

  if not @is_dark() { self = Tracker { start: edge.at } }

  edit beam = @beams[Int(edge.beam)]
  match edge.change {
    :darkened => {
      if beam.is_dark { return :garbled }
      beam.is_dark = true
    }
    :cleared(shade) => {
      if not beam.is_dark { return :garbled }
      beam.is_dark = false
      beam.shade = beam.shade.checked_add(shade) else return :garbled
    }
  }

  if @is_dark() { return :unfinished }
  shape = @measure(edge.at) else return :garbled
  :finished(Shadow { start: @start, end: edge.at, shape })
}

// What a tracker reports for a series of edges, and the state that they leave it in.
pub spec data Reading { tracker: Tracker, shadows: List<Shadow> = [], garbled: Int = 0 }

pub spec fn Tracker.reading(self, edges: [Edge]) -> Reading {
  latest = edges.last() else return Reading { tracker: self }
  earlier = @reading(edges[..edges.size - 1])
  var tracker = earlier.tracker
  progress = tracker.add(latest)
  Reading {
    tracker,
    shadows: if progress is :finished(shadow) {
      earlier.shadows + [shadow]
    } else {
      earlier.shadows
    },
    garbled: earlier.garbled + Int(progress is :garbled),
  }
}

// Either beam's shade depends on how the tablet is turned about its line of fall. But for an oval
// cross-section, the squares of two widths at right angles always have the same sum. So the area
// is the root of that sum.
fn Tracker.measure(self, end: Time) -> Shape? {
  front = try Measure.of(@beams[0].shade)
  side = try Measure.of(@beams[1].shade)
  Shape {
    duration: try Measure.of(end - @start),
    area: try Measure.of((front * front + side * side).isqrt()),
  }
}
