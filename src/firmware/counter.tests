// These tests play the hardware's part by hand.
import ../machine { Beam }
import ../settings { Setup }
import ./calibration { ProductId }

const aspirin = Product { id: ProductId(0), length: 8 }
const lookalike = Product { id: ProductId(1), length: 8 }
const quick = Settings { slow_at: 2, setup: Setup { samples: 3, queue: 4 } }

// A size is a percentage of one tablet.
table Fall      | size: Int | tablets: Int | is_doubtful: Bool {
  single        | 100       | 1            | false
  pair          | 200       | 2            | false
  fragment      | 50        | 0            | true
  with_fragment | 150       | 1            | true
}

type Hand { counter: Counter, now: Time = 0 }

fn Hand.wait(edit self, micros: Int) {
  @now += micros
  @counter.poll(@now)
}

fn Hand.interrupt(edit self, fall: Fall) {
  for beam in Beam.all { @counter.on_edge(Edge { at: @now, beam, change: :darkened }) }
  @now += 80 * fall.size
  shade = u32(300 * fall.size)
  for beam in Beam.all {
    @counter.on_edge(Edge { at: @now, beam, change: :cleared(shade) })
  }
}

fn Hand.drop(edit self, fall: Fall) {
  @interrupt(fall)
  @wait(10_000)
}

fn Hand.drive(self) -> Int { @counter.outputs().drive }

fn Hand.finish(edit self) -> Bottle {
  @wait(1_000_000)
  @counter.finished_bottle() else panic("the bottle isn't finished")
}

fn ready_for(ordered: OrderSize) -> Hand {
  var hand = Hand { counter: Counter(quick, aspirin, ordered, none) }
  for _ in 0..3 {
    expect hand.drive() == 20 and hand.counter.outputs().gate.open_at is none
    hand.drop(:single)
  }

  expect hand.drive() == 0
  hand.wait(1_000_000)
  hand
}

test "the feed runs fast, then slowly, then stops" {
  var hand = ready_for(4)
  for drive in [80, 80, 20, 20] {
    expect hand.drive() == drive
    hand.drop(:single)
  }

  expect hand.drive() == 0 and hand.counter.finished_bottle() is none
  expect hand.finish().passes()
}

type SmallOrder = Int where 1 <= it <= 8

test "a bottle passes if it's exact and nothing was doubtful, and not otherwise" (
  ordered: SmallOrder,
  falls: List<Fall>,
) {
  var hand = ready_for(ordered), count = 0, has_doubt = false
  for fall in falls + List.filled(ordered, Fall.single) {
    if count >= ordered { break }
    hand.drop(fall)
    count += fall.tablets
    has_doubt = has_doubt or fall.is_doubtful
  }

  finished = hand.finish()
  expect finished.count == count
  expect finished.passes() == (count == ordered and not has_doubt)
}

test "what falls after the last tablet isn't counted, but is still judged" {
  var hand = ready_for(1)
  straggler = each(Fall.all)
  hand.drop(:single)
  hand.drop(straggler)
  finished = hand.finish()
  expect finished.count == 1 and finished.passes() == not straggler.is_doubtful
}

test "an overflow stops the feed and sends the bottle for review, even with the right count" {
  var hand = ready_for(each(1, 5))
  hand.interrupt(:single)
  hand.drop(:single)
  expect hand.drive() == 0
  finished = hand.finish()
  expect finished.count == 1 and finished.times(:queue_overflow) == 1 and not finished.passes()
}

test "an overflow while learning stops the feed for good, though good samples follow" {
  var hand = Hand { counter: Counter(quick, aspirin, 5, none) }
  for _ in 0..each(0..3) { hand.drop(:single) }
  hand.interrupt(:single)
  for _ in 0..4 {
    hand.drop(:single)
    expect hand.drive() == 0
  }

  finished = hand.finish()
  expect hand.drive() == 0 and finished.count == 0 and finished.times(:queue_overflow) == 1
}

test "an overflow leaves a calibration only if every sample was queued before it" {
  var hand = Hand { counter: Counter(quick, aspirin, 5, none) }
  already_read = each(0..3)
  for _ in 0..already_read { hand.drop(:single) }

  // The queue has room for the first of these, and the second is lost.
  hand.interrupt(:single)
  for _ in 0..4 { hand.drop(:single) }
  expect hand.finish().times(:queue_overflow) == 1
  expect (hand.counter.calibration is not none) == (already_read == 2)
}

test "a garbled edge sends an exact bottle for review, whenever it comes" {
  var hand = Hand { counter: Counter(quick, aspirin, 2, none) }
  garbled_after = each(0..5)

  // The first three are learned from.
  for tablet in 0..5 {
    if tablet == 3 { hand.wait(1_000_000) }
    hand.drop(:single)
    if tablet == garbled_after {
      hand.counter.on_edge(Edge { at: hand.now, beam: :side, change: :cleared(1) })
      hand.wait(1)
    }
  }

  finished = hand.finish()
  expect finished.count == 2 and finished.times(:garbled_shadow) == 1 and not finished.passes()
}

test "a beam that's still dark at the end is a doubt" {
  var hand = ready_for(1)
  hand.drop(:single)
  hand.counter.on_edge(Edge { at: hand.now, beam: :side, change: :darkened })
  expect hand.finish().times(:garbled_shadow) == 1
}

test "a calibration is kept for the same product, but not for another of the same size" {
  learned = ready_for(1).counter.calibration
  expect learned is not none
  expect Counter(quick, aspirin, 5, learned).calibration == learned
  other = Counter(quick, lookalike, 5, learned)
  expect other.calibration is none and other.phase is :learning
}

test "if learning fails, the gate never opens" {
  var hand = Hand { counter: Counter(quick, aspirin, 1, none) }
  for fall in [Fall.single, :pair, :fragment, :single] { hand.drop(fall) }
  finished = hand.finish()
  expect finished.count == 0 and finished.times(:failed_calibration) == 1
  expect hand.counter.calibration is none and hand.counter.outputs().gate.open_at is none
}

test "a bottle isn't finished until a slow gate has shut" {
  learned = ready_for(1).counter.calibration
  settings = Settings { setup: Setup { gate_delay: 5s } }
  var hand = Hand { counter: Counter(settings, aspirin, 1, learned) }
  hand.wait(4_999_999)
  expect hand.drive() == 0
  hand.wait(1)
  hand.drop(:single)
  hand.wait(4_999_999)
  expect hand.counter.finished_bottle() is none
  expect hand.finish().passes()
}

test "after learning, the gate stays shut until the tray has stopped and the chute is clear" {
  settings = Settings { ..quick, setup: Setup { ..quick.setup, coast: 2s } }
  var hand = Hand { counter: Counter(settings, aspirin, 1, none) }
  for _ in 0..3 { hand.drop(:single) }
  expect hand.counter.outputs().gate.open_at == hand.now + 2_000_000 + chute_clearing_time
}
