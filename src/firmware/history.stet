// What became of each of a bottle's shadows. Only proofs keep this, so it takes no memory.
import ./bottle { Bottle }
import ./classifier { Finding }
import ./gate { Destination }
import ./shadows { Shadow }

pub spec data Judgment { shadow: Shadow, finding: Finding, destination: Destination }
pub spec data History { samples: List<Shadow> = [], judged: List<Judgment> = [] }

pub spec fn History.shadows(self) -> [Shadow] { @samples + @judged.map(one => one.shadow) }

// How many tablets the gate sent to the bottle.
pub spec fn History.tablets(self) -> Int { @judged.sum(one => one.tablets()) }

spec fn Judgment.tablets(self) -> Int {
  match @finding {
    :tablets(count) | :unclear(count) if @destination is :bottle => count
    else => 0
  }
}

// Whether every shadow was of whole tablets, and sure to land on one side of the gate.
pub spec fn History.is_beyond_doubt(self) -> Bool {
  every one in @judged {
    one.finding is :tablets(_) and one.destination is not :unsure
  }
}

// Whether a bottle's record has each judged shadow just once, and nothing else.
pub spec fn History.explains(self, bottle: Bottle) -> Bool {
  bottle.count == @tablets()
    and bottle.times(:fragment) == @judged.count(one => one.finding is :fragment)
    and bottle.times(:unclear_shadow) == @judged.count(one => one.finding is :unclear(_))
    and bottle.times(:gate_conflict) == @judged.count(one => one.destination is :unsure)
}
