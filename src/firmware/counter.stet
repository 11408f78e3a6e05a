// The firmware's state machine, which fills one bottle. The hardware calls `on_edge` for each
// interrupt, and the main loop calls `poll` and then writes `outputs` to the hardware.
//
// Each bottle gets a new Counter, and nothing but the calibration is handed on.
must only panic explicitly

import ../machine { Deadline, Edge, GateTimer, Outputs, Time, chute_clearing_time }
import ../settings { Settings }
import ./bottle { Bottle, Doubt, OrderSize }
import ./calibration { Calibration, Learner, Product }
import ./edge_queue { EdgeQueue }
import ./feed
import ./gate { Gate }
import ./history { History, Judgment }
import ./shadows { Shadow, Tracker }

type Phase =
  | learning                  // The tray runs slowly, with the gate shut.
  | opening(until: Deadline)  // The tray is off until the gate is open.
  | filling
  | settling(until: Deadline)  // The tray coasts to a stop, and what still falls is judged.
  | done

spec fn Phase.is_stopped(self) -> Bool { self is :settling(_) | :done }

pub type Counter {
  settings: Settings,
  product: Product,
  queue: EdgeQueue,
  tracker: Tracker = Tracker(),
  learner: Learner,
  pub readonly calibration: Calibration? = none,
  gate: Gate,
  bottle: Bottle,
  phase: Phase = :learning,
  history: ProofOnly<History> = proof_only(History {}),
}
  claim @learner.product == @product
  claim if @calibration is some(known) { known.product == @product }
  claim if @phase is :done and @queue.has_overflowed { @bottle.times(:queue_overflow) > 0 }
  claim if @phase is :learning { @calibration is none and @bottle.count == 0 }
  claim if @phase is :done { @queue.size == 0 }
  claim @queue.depth == @settings.setup.queue

  // The order and the settings never change, and neither a count nor a doubt is taken back.
  claim every method {
    @settings == old @settings
      and @product == old @product
      and @bottle.ordered == old @bottle.ordered
  }
  claim every method { @bottle.count >= old @bottle.count }
  claim every method {
    every doubt: Doubt { @bottle.times(doubt) >= (old @bottle).times(doubt) }
  }

  // The feed stops for just these reasons, and then stays off. Until then it only slows down.
  claim @phase.is_stopped()
    == (@bottle.count >= @bottle.ordered
      or @bottle.times(:queue_overflow) > 0
      or @bottle.times(:failed_calibration) > 0)
  claim every method {
    if (old @phase).is_stopped() { @phase.is_stopped() and @outputs().drive == 0 }
  }
  claim every method {
    if old @phase is :filling {
      (@phase is :filling or @phase.is_stopped()) and @outputs().drive <= (old self).outputs().drive
    }
  }

  // The gate opens only with a calibration, and shuts when the feed stops. Once there is a
  // calibration, neither it nor any piece's destination changes.
  claim @gate.delay == @settings.setup.gate_delay.micros()
  claim (@gate.timer.open_at is none) == (@calibration is none)
  claim (@gate.timer.shut_at is not none) == @phase.is_stopped()
  claim every method {
    old @calibration is none
      or (@calibration == old @calibration and @gate.keeps_routes_of(old @gate))
  }

  // Only the first few shadows are learned from, and only if there's no calibration.
  claim @learner.wanted == @settings.setup.samples
    and @history.samples.size <= @settings.setup.samples
  claim if @phase is :learning {
    @learner.collected() == @history.samples.map(sample => sample.shape)
  }
  claim every method {
    old @phase is :learning or @history.samples == old @history.samples
  }
  claim @calibration is not none or @phase is :learning or @phase.is_stopped()

  // A calibration takes all of its samples, and none comes once the counter has stopped.
  claim every method {
    @calibration == old @calibration
      or (old @phase is :learning and @history.samples.size == @settings.setup.samples)
  }

  // The count and the doubts come from what each later shadow was, and where the gate sends it.
  claim @history.explains(@bottle)
  claim every judged in @history.judged {
    @calibration is some(known)
      and judged.finding == known.classify(@product, judged.shadow.shape, @settings.tolerance)
  }
  claim every judged in @history.judged { @gate.sends(judged.shadow, judged.destination) }
  claim if @bottle.times(:queue_overflow) > 0 { @queue.has_overflowed }
  claim if @bottle.times(:failed_calibration) > 0 { @calibration is none }

  // A verdict is final.
  claim every pub method {
    if old @phase is :done { @phase is :done and @bottle == old @bottle }
  }

spec fn Counter.holds_all_until(self, time: Int) -> Bool {
  every shadow: Shadow {
    if shadow.end <= time { @gate.sends(shadow, :held) }
  }
}

// Whether this is what reading `edges` makes of `earlier`. Each garbled one is a doubt, and so is a
// shadow that hasn't ended when the bottle is finished. Each other shadow is learned from or
// judged, just once, unless the counter has given up without a calibration.
spec fn Counter.has_read(self, earlier: Counter, edges: [Edge]) -> Bool {
  reading = earlier.tracker.reading(edges)
  ends_dark = earlier.phase is not :done and @phase is :done and @tracker.is_dark()
  has_given_up = @calibration is none and @phase.is_stopped()
  @tracker == reading.tracker
    and @bottle.times(:garbled_shadow)
      == earlier.bottle.times(:garbled_shadow) + reading.garbled + Int(ends_dark)
    and (has_given_up or @history.shadows() == earlier.history.shadows() + reading.shadows)
}

// Whether this is `earlier` with just one more shadow dealt with.
spec fn Counter.has_added(self, earlier: Counter, shadow: Shadow) -> Bool {
  @history.shadows() == earlier.history.shadows() + [shadow]
    and @bottle.times(:garbled_shadow) == earlier.bottle.times(:garbled_shadow)
}

// Whether a stop that came before `now` stands, and one that came at `now` allows time to settle.
spec fn Counter.lets_pieces_settle(self, earlier: Phase, now: Int) -> Bool {
  if earlier.is_stopped() { return @phase == earlier }
  not @phase.is_stopped()
    or (@phase is :settling(until)
      and until >= now + @settings.setup.coast.micros() + chute_clearing_time)
}

// `remembered` is what an earlier bottle learned of this product. The counter doesn't take that on
// trust, and drops a calibration that's for another product.
pub fn Counter.new(
  settings: Settings,
  product: Product,
  ordered: OrderSize,
  remembered: Calibration?,
) -> Counter {
  claim never allocates
  claim result.settings == settings
    and result.product == product
    and result.bottle == Bottle(ordered)
  claim result.queue.size == 0 and not result.tracker.is_dark() and result.history == History {}
  claim result.calibration
    == if remembered is some(known) and known.product == product { remembered } else { none }

  var counter = Counter {
    settings,
    product,
    queue: EdgeQueue(settings.setup.queue),
    learner: Learner(product, settings.setup.samples),
    gate: Gate(settings.setup.gate_delay.micros()),
    bottle: Bottle(ordered),
  }

  if remembered is some(known) and known.product == product {
    counter.calibration = known

    // The bottle's clock has just started, and there are no samples for the gate to wait out.
    counter.phase.start_opening(edit counter.gate, now: 0, pause: 0)
  }

  counter
}

// The interrupt handler. Interrupts are masked once the bottle is finished.
pub fn Counter.on_edge(edit self, edge: Edge) {
  claim never allocates
  claim terminates
  claim if @phase is :done or old @queue.size == @settings.setup.queue {
    @queue.edges() == (old @queue).edges()
  } else {
    @queue.edges() == (old @queue).edges() + [edge]
  }

  claim @queue.has_overflowed
    == (old @queue.has_overflowed or old @queue.size == @settings.setup.queue)
  claim identical(self, Counter { ..old self, queue: @queue })

  if @phase is not :done { @queue.push(edge) }
}

// One pass of the main loop.
pub fn Counter.poll(edit self, now: Time) {
  claim never allocates
  claim terminates
  claim @queue.size == 0 and @queue.has_overflowed == old @queue.has_overflowed
  claim if @queue.has_overflowed { @phase.is_stopped() }

  // Each waiting edge is read once, in order.
  spec edges = (old @queue).edges()
  claim @has_read(old self, edges)

  // A new calibration is the learner's, and one that it finishes is never dropped.
  claim every Learner.add returned lesson {
    if lesson is :learned(learned) { @calibration == learned }
  }

  claim if @calibration is some(known) {
    old @calibration == known or any Learner.add returned lesson { lesson == :learned(known) }
  }

  // The gate holds back all that has passed the beams by the time that learning ends.
  claim if old @calibration is none { @holds_all_until(now) }

  // The verdict waits until all that the tray can still drop has fallen.
  claim if old @phase is :settling(until) and now >= until {
    @phase is :done
  } else {
    @lets_pieces_settle(old @phase, now)
  }

  while @queue.pop() is some(edge) {
    spec read = edges.size - @queue.size

    invariant read >= 0
      and every place in 0..@queue.size { @queue.waiting(place) == edges[read + place] }
    invariant @has_read(old self, edges[..read])
    invariant @lets_pieces_settle(old @phase, now)
    invariant if old @calibration is none { @holds_all_until(now) }
    decreases @queue.size

    match @tracker.add(edge) {
      :unfinished => {}
      :finished(shadow) => if @phase is :learning {
        @learn(shadow, now)
      } else {
        @judge(shadow, now)
      }
      :garbled => @bottle.raise(:garbled_shadow)
    }
  }

  // With edges missing the count means nothing, so there's no point in feeding more.
  if @queue.has_overflowed and @bottle.times(:queue_overflow) == 0 {
    @bottle.raise(:queue_overflow)
    @phase.stop(edit @gate, now, @settings)
  }

  if @phase is :opening(until) and now >= until { @phase = :filling }
  if @phase is :settling(until) and now >= until {
    if @tracker.is_dark() { @bottle.raise(:garbled_shadow) }
    @phase = :done
  }
}

pub fn Counter.outputs(self) -> Outputs {
  claim never allocates
  claim terminates
  claim if @bottle.count >= @bottle.ordered or @phase.is_stopped() { result.drive == 0 }
  claim if @phase is :filling {
    result.drive == feed.drive_for(@bottle.ordered - @bottle.count, @settings)
  }

  claim result.gate == @gate.timer

  drive = match @phase {
    :learning => @settings.slow
    :filling => feed.drive_for(@bottle.ordered - @bottle.count, @settings)
    :opening(_) | :settling(_) | :done => 0
  }

  Outputs { drive, gate: @gate.timer }
}

// The time at which `poll` next has work to do, if no edge comes first.
pub fn Counter.wake_at(self) -> Deadline? {
  match @phase {
    :opening(until) | :settling(until) => until
    :learning | :filling | :done => none
  }
}

pub fn Counter.finished_bottle(self) -> Bottle? {
  claim never allocates
  claim terminates

  // An overflowed queue sends the bottle for review, and no verdict comes with edges still unread.
  claim if result is some(finished) and @queue.has_overflowed { not finished.passes() }
  claim if result is some(finished) { finished == @bottle and @queue.size == 0 }

  // The pass rule, in terms of all the shadows that followed learning.
  claim if result is some(finished) {
    finished.passes()
      == (@history.tablets() == finished.ordered
        and @history.is_beyond_doubt()
        and finished.times(:garbled_shadow) == 0
        and not @queue.has_overflowed)
  }

  if @phase is :done { @bottle } else { none }
}

fn Counter.learn(edit self, shadow: Shadow, now: Time) {
  proved require @phase is :learning

  claim @holds_all_until(now)
  claim @has_added(old self, shadow)
  claim @lets_pieces_settle(old @phase, now)

  // The learner is given this shadow, and its answer stands.
  claim before Learner.add(_, shape, tolerance) {
    shape == shadow.shape and tolerance == old @settings.tolerance
  }

  claim Learner.add.calls.size == 1
  claim every Learner.add returned lesson {
    match lesson {
      :needs_more => @phase is :learning
      :learned(learned) => @calibration == learned and @phase is :opening(_)
      :inconsistent => @bottle.times(:failed_calibration) > 0
    }
  }

  @history = proof_only(History { ..@history, samples: @history.samples + [shadow] })
  match @learner.add(shadow.shape, @settings.tolerance) {
    :needs_more => {}
    :learned(learned) => {
      @calibration = learned
      @phase.start_opening(edit @gate, now, settling_time(@settings))
    }
    :inconsistent => {
      @bottle.raise(:failed_calibration)
      @phase.stop(edit @gate, now, @settings)
    }
  }
}

fn Counter.judge(edit self, shadow: Shadow, now: Time) {
  claim @calibration is none or @has_added(old self, shadow)
  claim if @calibration is none { identical(self, old self) }
  claim @lets_pieces_settle(old @phase, now)

  // Without a calibration, the gate never opens and the bottle is already in doubt.
  known = @calibration else return
  finding = known.classify(@product, shadow.shape, @settings.tolerance)
  destination = @gate.route(shadow)
  @bottle.record(finding, destination)
  spec judgment = Judgment { shadow, finding, destination }
  @history = proof_only(History { ..@history, judged: @history.judged + [judgment] })
  if @bottle.count >= @bottle.ordered { @phase.stop(edit @gate, now, @settings) }
}

// The gate starts to open after `pause`. Filling starts in `poll`, once it's fully open.
fn Phase.start_opening(edit self, edit gate: Gate, now: Time, pause: Size) {
  proved require gate.timer == GateTimer {}

  gate.open(now + pause)
  self = :opening(now + pause + gate.delay)
}

fn Phase.stop(edit self, edit gate: Gate, now: Time, settings: Settings) {
  proved require @is_stopped() or gate.timer.shut_at is none

  if self is :settling(_) | :done { return }
  gate.shut(now)
  self = :settling(now + settling_time(settings))
}

// How long the tray, the pieces and the gate keep moving after they're told to stop.
fn settling_time(settings: Settings) -> Size {
  max(settings.setup.coast.micros() + chute_clearing_time, settings.setup.gate_delay.micros())
}
