// Makes up the pieces that come down the tray. Lengths are in millimeters.
import math { pi }
import random
import ../machine { Millimeters, max_overlap_percent }

// A longer run breaks up as it tips over the lip.
const max_run = 4

pub type Percent = Decimal(2) where 0 <= it <= 100
pub type Spread = Decimal(2) where 0 <= it <= 10

// What a product's tablets are really like. The firmware is told only their length.
pub data Stock {
  length: Millimeters,
  width: Millimeters,
  thickness: Millimeters,
  spread: Spread,     // How far each size may be from the one above, either way.
  touching: Percent,  // The chance that a piece touches the next, at full speed.
  broken: Percent,
}

pub data Piece { middle: F64, is_whole: Bool }  // `middle` is measured from the front of the run.

// One piece, or several that touch and so cast one shadow. The areas are in square millimeters.
pub data Run {
  pieces: [Piece; max_run] = [Piece { middle: 0.0, is_whole: false }; max_run],
  size: Size = 0,
  length: F64 = 0.0,
  front_area: F64 = 0.0,
  side_area: F64 = 0.0,
}

pub fn uniform(edit rng: random.Rng, low: F64, high: F64) -> F64 {
  low + (high - low) * rng.float()
}

fn to_float<D: Decimal>(number: D) -> F64 { F64(number.units) / 10.0.powi(D.places) }

pub fn Stock.draw_gap(self, edit rng: random.Rng) -> F64 {
  to_float(@length) * uniform(edit rng, 0.1, 1.0)
}

// `speed` is the tray's, as a fraction of its full speed. Pieces jostle far less on a slow tray.
pub fn Stock.draw_run(self, edit rng: random.Rng, speed: F64) -> Run {
  touching = to_float(@touching) / 100.0 * speed * speed

  // The run falls lengthwise, turned by any angle. This is that angle's cosine, squared.
  facing = uniform(edit rng, 0.0, pi / 2.0).cos().powi(2)

  var run = Run {}, last_length = 0.0
  loop {
    is_whole = not rng.chance(to_float(@broken) / 100.0)
    portion = if is_whole { 1.0 } else { uniform(edit rng, 0.2, 0.8) }
    length = portion * @draw_size(edit rng, @length)
    width = @draw_size(edit rng, @width)
    thickness = @draw_size(edit rng, @thickness)
    overlap = min(length, last_length) * uniform(edit rng, 0.0, F64(max_overlap_percent) / 100.0)

    run.length += length - overlap
    run.front_area += outline_area(length, width, thickness, facing)
    run.side_area += outline_area(length, width, thickness, 1.0 - facing)
    run.pieces[run.size] = Piece { middle: run.length - length / 2.0, is_whole }
    run.size += 1
    last_length = length
    if run.size == max_run or not rng.chance(touching) { return run }
  }
}

fn Stock.draw_size(self, edit rng: random.Rng, stated: Millimeters) -> F64 {
  to_float(stated) * (1.0 + to_float(@spread) / 100.0 * uniform(edit rng, -1.0, 1.0))
}

// The area of an ellipsoid's outline.
fn outline_area(length: F64, width: F64, thickness: F64, facing: F64) -> F64 {
  pi / 4.0 * length * (width * width * facing + thickness * thickness * (1.0 - facing)).sqrt()
}
