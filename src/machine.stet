// The machine's data sheet: what the firmware and the simulated hardware both have to know.

// A reading of the machine's timer, in microseconds since the bottle was put in place.
pub type Time = Int where 0 <= it <= 1 << 60

// Two flat beams cross the chute at right angles, at the same height.
pub type Beam = front | side

// When a beam clears, its sensor reports the light that it lost while it was dark: the shaded
// width in millimeters, added up over each microsecond.
pub type Change = darkened | cleared(shade: u32)

// What the hardware latches for one interrupt.
pub data Edge { at: Time, beam: Beam, change: Change }

// Touching tablets ride up on each other by at most this much of the shorter one's length.
pub const max_overlap_percent = 25

// The tablet sizes that fit the chute.
pub type Millimeters = Decimal(2) where 1 <= it <= 50

// Pieces slide down the chute at about 1 m/s.
pub const micros_per_mm = 1000
