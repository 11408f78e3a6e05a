// The machine's data sheet: what the firmware and the simulated hardware both have to know.

// A reading of the machine's timer, in microseconds since the bottle was put in place.
pub type Time = Int where 0 <= it <= 1 << 60

// Two flat beams cross the chute at right angles, at the same height.
pub type Beam = front | side

// When a beam clears, its sensor reports the light that it lost while it was dark: the shaded
// width in millimeters, added up over each microsecond.
pub type Change = darkened | cleared(shade: u32)

// What the hardware latches for one interrupt.
pub data Edge { at: Time, beam: Beam, change: Change }

// Touching tablets ride up on each other by at most this much of the shorter one's length.
pub const max_overlap_percent = 25

// The tablet sizes that fit the chute.
pub type Millimeters = Decimal(2) where 1 <= it <= 50

// Pieces slide down the chute at about 1 m/s.
pub const micros_per_mm = 1000

// No piece takes more than this much longer, or shorter.
pub const fall_jitter_percent = 2

// The gate is this far below the beams, so each part of a piece reaches it between these two times
// after it has passed them.
pub const drop_mm = 60
pub const shortest_drop = drop_mm * micros_per_mm * (100 - fall_jitter_percent) / 100
pub const longest_drop = drop_mm * micros_per_mm * (100 + fall_jitter_percent) / 100

// How long a part of the machine takes to respond, in microseconds.
pub type Delay = Int where 0 <= it <= 10_000_000

// A Time with some delays added to it.
pub type Deadline = Int where 0 <= it <= 1 << 61

// The timer moves the gate by itself at these times, so a late main loop can't delay it. Each move
// takes effect after the gate's delay. While the gate is shut, pieces slide into a holding cup.
// Shutting is final: it cancels an opening that's set for a later time.
pub data GateTimer { open_at: Deadline? = none, shut_at: Deadline? = none }

// How hard the tray vibrates, as a percentage of its most.
pub type Drive = Int where 0 <= it <= 100

// All that the firmware tells the hardware.
pub data Outputs { drive: Drive, gate: GateTimer }

// Whatever has left the tray is past the gate within this many microseconds.
pub const chute_clearing_time = 320_000
