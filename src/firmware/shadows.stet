// Joins the two beams' edges into shadows. A shadow lasts from the first beam's darkening until
// both beams are clear again.
must not panic

import ../machine { Edge, Time }

// A duration in microseconds, or an area in the units of a beam's shade. The upper bound keeps the
// arithmetic within 64 bits, and no falling piece comes near it.
pub type Measure = Int where 1 <= it <= 1 << 30

pub data Shape { duration: Measure, area: Measure }
pub data Shadow { start: Time, end: Time, shape: Shape } where shape.duration == end - start

pub type Progress =
  | unfinished
  | finished(Shadow)
  | garbled  // No piece falling through both beams would make these edges.

type BeamState { is_dark: Bool = false, shade: u32 = 0 }

pub type Tracker { beams: [BeamState; 2] = [BeamState {}; 2], start: Time = 0 }

pub fn Tracker.new() -> Tracker { Tracker {} }

pub fn Tracker.is_dark(self) -> Bool { @beams[0].is_dark or @beams[1].is_dark }

pub fn Tracker.add(edit self, edge: Edge) -> Progress {
  if not @is_dark() { self = Tracker { start: edge.at } }

  edit beam = @beams[Int(edge.beam)]
  match edge.change {
    :darkened => {
      if beam.is_dark { return :garbled }
      beam.is_dark = true
    }
    :cleared(shade) => {
      if not beam.is_dark { return :garbled }
      beam.is_dark = false
      beam.shade = beam.shade.checked_add(shade) else return :garbled
    }
  }

  if @is_dark() { return :unfinished }
  shape = @measure(edge.at) else return :garbled
  :finished(Shadow { start: @start, end: edge.at, shape })
}

// Either beam's shade depends on how the tablet is turned about its line of fall. But for an oval
// cross-section, the squares of two widths at right angles always have the same sum. So the area
// is the root of that sum.
fn Tracker.measure(self, end: Time) -> Shape? {
  front = try Measure.of(@beams[0].shade)
  side = try Measure.of(@beams[1].shade)
  Shape {
    duration: try Measure.of(end - @start),
    area: try Measure.of((front * front + side * side).isqrt()),
  }
}
