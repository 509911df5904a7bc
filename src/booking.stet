// How an instrument chooses which slots to ask for, for the samples on its rack.
import ./calendar { Booking }
import ./card { Card }
import ./network { Second }
import ./peers { Peers }
import ./planner { Availability, Window, forever, plan }
import ./recipe { InstrumentId, Minute, Slot, Step, chain_from }
import ./sample { Sample }

// The time allowed for repeating lost requests, beyond one round trip.
const retry_seconds = 90

// A stable sample books no more than this much sooner than it has to. If a backlog filled the
// calendars, there'd be no room left for rescues.
const booking_ahead_minutes = 3

// One pass over a rack. `bookings` includes what the pass has proposed so far, so that samples on
// the same rack don't compete.
type Round {
  now: Second,
  peers: read Peers,
  answering: List<InstrumentId>,
  bookings: List<Booking>,
  put_off: List<Need> = [],
}

// A chain, and the first minute at which it could start.
data Need { chain: List<Step>, first: Minute }

// Makes a proposal for each sample that needs slots and can have them.
pub fn propose_for_rack(edit rack: [Sample], peers: Peers, now: Second) {
  if not rack.any(sample => may_propose(sample, now)) { return }
  var round = Round { now, peers, answering: peers.answering(now), bookings: peers.bookings() }
  for sample in rack { round.add(sample.card, sample.card.wanted()) }

  for edit sample in rack {
    if may_propose(sample, now) and sample.card.is_stable() and sample.card.route.is_empty() {
      round.propose_departure(edit sample)
    }
  }
}

fn may_propose(sample: Sample, now: Second) -> Bool {
  sample.card.has_steps_to_begin() and sample.card.proposal.is_empty() and sample.retry_at <= now
}

// The first minute that leaves a comfortable time to collect the grants.
fn Round.unhurried_start(self) -> Minute {
  (@now + @peers.round_trip() + retry_seconds).ceil_div(60)
}

fn Round.latest_start(self) -> Minute { @unhurried_start() + booking_ahead_minutes }

fn Round.add(edit self, card: Card, slots: [Slot]) {
  for slot in slots { @bookings.push(Booking { sample: card.sample, slot }) }
}

fn Round.availability(self, card: Card) -> Availability {
  others = @bookings.filter(booking => booking.sample != card.sample)
  Availability { instruments: @answering, taken: others.map(booking => booking.slot) }
}

// Whether some step of the sample's chain has only silent instruments. If so, that's noted.
fn Round.lacks_instrument(self, edit sample: Sample) -> Bool {
  next = sample.card.begun.size
  chain = chain_from(sample.card.steps, next)
  offset =
    chain.find_where(step => step.capable.all(id => @peers.is_silent(id, @now))) else return false
  sample.note_once(@now / 60, :setback(:no_instrument(next + offset)))
  true
}

// Proposes a chain for a stable sample, unless it's better off waiting.
fn Round.propose_departure(edit self, edit sample: Sample) {
  first = max(sample.card.earliest_start(), @unhurried_start())
  if first > @latest_start() or @lacks_instrument(edit sample) { return }

  // Once one sample has been put off, there's no use in planning for others with the same need.
  chain = chain_from(sample.card.steps, sample.card.begun.size)
  if @put_off.any(need => need.first == first and need.chain == chain) { return }

  match plan(chain, Window { first, last: forever }, @availability(sample.card)) {
    :found(slots) if slots[0].start <= @latest_start() => {
      sample.card.propose(slots)
      @add(sample.card, slots)
    }
    else => @put_off.push(Need { chain, first })
  }
}
