// What's recorded about one bottle, and whether that's good enough to pass.
must only panic explicitly

import ./classifier { Finding }
import ./gate { Destination }

pub type OrderSize = Int where it >= 1

pub type Doubt =
  | fragment
  | unclear_shadow
  | gate_conflict
  | garbled_shadow
  | queue_overflow
  | failed_calibration

const doubt_kinds = Doubt.all.size

pub type Bottle {
  pub readonly ordered: OrderSize,
  pub readonly count: Size = 0,
  doubts: [Size; doubt_kinds] = [0; doubt_kinds],
}
  // A doubt is never withdrawn, and the order never changes to suit the count.
  claim every method {
    @ordered == old @ordered and every doubt: Doubt { @times(doubt) >= (old self).times(doubt) }
  }

  // The count never goes down, and only a recorded shadow changes it.
  claim every method { @count >= old @count }
  claim every method except [record] { @count == old @count }

pub fn Bottle.new(ordered: OrderSize) -> Bottle {
  claim result.ordered == ordered and result.count == 0
  claim every doubt: Doubt { result.times(doubt) == 0 }

  Bottle { ordered }
}

pub fn Bottle.times(self, doubt: Doubt) -> Size { @doubts[Int(doubt)] }

pub fn Bottle.passes(self) -> Bool {
  claim result == (@count == @ordered and every doubt in Doubt.all { @times(doubt) == 0 })

  @count == @ordered and @doubts.all(times => times == 0)
}

// How far the count is below the order.
pub fn Bottle.missing(self) -> Int {
  claim if @count < @ordered { @count + result == @ordered } else { result == 0 }

  max(@ordered - @count, 0)
}

pub fn Bottle.raise(edit self, doubt: Doubt) {
  claim @times(doubt) > 0 and not @passes()
  claim every kind: Doubt { @times(kind) == (old self).times(kind) + Int(kind == doubt) }

  @doubts[Int(doubt)] += 1
}

pub fn Bottle.record(edit self, finding: Finding, destination: Destination) {
  claim @count
    == old @count + match finding {
      :tablets(n) | :unclear(n) if destination is :bottle => n
      else => 0
    }

  claim if finding is not :tablets(_) or destination is :unsure {
    any doubt in Doubt.all { @times(doubt) > 0 }
  } else {
    @doubts == old @doubts
  }

  tablets = match finding {
    :tablets(count) => count
    :fragment => {
      @raise(:fragment)
      0
    }
    :unclear(estimate) => {
      @raise(:unclear_shadow)
      estimate
    }
  }

  match destination {
    :bottle => @count = Size.of(@count + tablets) else panic("no bottle is fed 2^56 tablets")
    :held => {}
    :unsure => @raise(:gate_conflict)
  }
}
