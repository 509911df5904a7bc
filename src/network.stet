// A simulated network that loses, repeats, delays and reorders messages. A seed decides which.
import random
import ./recipe { InstrumentId, Minute }

// A time on the clock that all the instruments share, counted from the start of the run.
pub type Second = Int

pub type Percent = Int where 0 <= it <= 100
pub type Delay = Int where 0 <= it <= 3600  // In seconds.

// A time when an instrument is out of action. With no `until`, it lasts for good.
pub data Outage { instrument: InstrumentId, from: Minute, until: Minute? }

pub fn Outage.covers(self, instrument: InstrumentId, now: Minute) -> Bool {
  instrument == @instrument and @from <= now and not (@until is some(until) and until <= now)
}

pub data Conditions {
  loss: Percent = 0,
  repeats: Percent = 0,
  min_delay: Delay = 1,
  max_delay: Delay = 1,
  cuts: List<Outage> = [],
} where min_delay <= max_delay

fn Conditions.cuts_off(self, instrument: InstrumentId, now: Minute) -> Bool {
  @cuts.any(cut => cut.covers(instrument, now))
}

// Whether a cut keeps two instruments from reaching each other.
pub fn Conditions.separates(self, a: InstrumentId, b: InstrumentId, now: Minute) -> Bool {
  a != b and (@cuts_off(a, now) or @cuts_off(b, now))
}

pub data Envelope<M> { from: InstrumentId, to: InstrumentId, message: M }

data InFlight<M> { arrival: Second, serial: Int, envelope: Envelope<M> }

fn arrives_first<M>(a: InFlight<M>, b: InFlight<M>) -> Bool {
  (a.arrival, a.serial) < (b.arrival, b.serial)
}

pub type Network<M> {
  conditions: Conditions,
  rng: random.Rng,
  in_flight: Heap<InFlight<M>>,
  launched: Int = 0,
  pub readonly sent: Int = 0,  // These two count only the messages between different instruments.
  pub readonly lost: Int = 0,
}

pub spec fn Network.carries<M>(self, envelope: Envelope<M>) -> Bool {
  any flight in @in_flight.items() { identical(flight.envelope, envelope) }
}

pub fn new<M>(take conditions: Conditions, rng: random.Rng) -> Network<M> {
  Network { conditions, rng, in_flight: Heap() }
}

pub fn Network.send<M: Copy>(edit self, now: Second, take envelope: Envelope<M>) {
  // It never makes up a message, or changes one or its address.
  claim every other: Envelope<M> {
    if @carries(other) { (old self).carries(other) or identical(other, envelope) }
  }

  // An instrument doesn't need the network to reach itself.
  if envelope.from == envelope.to { return @launch(now, envelope) }

  @sent += 1
  if @conditions.separates(envelope.from, envelope.to, now / 60)
      or @rng.below(100) < @conditions.loss {
    @lost += 1
    return
  }

  copies = if @rng.below(100) < @conditions.repeats { 2 } else { 1 }
  var arrives = false
  for _ in 0..copies {
    arrival = now + @rng.between(@conditions.min_delay, @conditions.max_delay)
    if @conditions.cuts_off(envelope.to, arrival / 60) { continue }
    @launch(arrival, envelope)
    arrives = true
  }

  if not arrives { @lost += 1 }
}

fn Network.launch(edit self, arrival: Second, take envelope: Envelope<M>) {
  @in_flight.push(InFlight { arrival, serial: @launched, envelope }, arrives_first)
  @launched += 1
}

// Removes the next message that has arrived by `now`, and returns it with the time that it did.
pub fn Network.receive(edit self, now: Second) -> (Second, Envelope<M>)? {
  claim if result is some((_, envelope)) { (old self).carries(envelope) }
  claim every other: Envelope<M> {
    if @carries(other) { (old self).carries(other) }
  }

  if (try @in_flight.peek()).arrival > now { return none }
  InFlight { arrival, envelope, .. } = try @in_flight.pop(arrives_first)
  (arrival, envelope)
}
