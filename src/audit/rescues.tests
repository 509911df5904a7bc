// Checks that a sample in danger asks for slots whenever its keeper knows of any. If the network
// loses no message, it also has to get them. On other networks, bad luck can stop any rescue.
import /src/card { Card }
import /src/lab { Lab }
import /src/network { Second }
import /src/recipe { InstrumentId, SampleId }
import /src/sample { Sample }
import /src/simulation { Simulation }
import ./demand { Demand }
import ./facts {
  Span, able_to, all_instruments, instant, is_answered_by, is_reachable, rest_of_chain, silence,
  tick, works_throughout,
}
import ./knowledge { Knowledge }
import ./searches { has_room_for_rest }
import ./wiretap { Wiretap }

data Chance { sample: SampleId, step: Int, keeper: InstrumentId }

// The proposals that have collided on each instrument since a sample's last booking, and when one
// last did.
data Collisions {
  bookings: Size,
  proposals: Map<InstrumentId, List<Int>> = Map(),
  last: Second = 0,
}

// NOTES.md says that the wait doubles only on a return to the same instrument, and at most twice.
fn Collisions.max_scale(self) -> Int {
  1 << min(@proposals.values().sum(proposals => proposals.size - 1), 2)
}

pub type Rescues {
  due: Map<Chance, Second> = Map(),  // When each chance that's still open has to be taken by.
  collisions: Map<SampleId, Collisions> = Map(),
}

pub fn Rescues.new() -> Rescues { Rescues {} }

// Called after each tick.
pub fn Rescues.check(edit self, run: Simulation, wiretap: Wiretap, demand: Demand, now: Second) {
  round_trip = 2 * run.lab.network.max_delay + tick
  var due = Map<Chance, Second>()
  for keeper in run.instruments {
    for sample in keeper.rack {
      card = sample.card

      // Two samples may ask for the same time. The loser has to hear of it, and then backs off.
      for slot in card.proposal {
        if demand.has_rival(card.sample, slot, now - round_trip) {
          @record_collision(sample, slot.instrument, now)
        }
      }

      if not is_in_danger(run.lab, keeper.id, card, now) { continue }
      known = Knowledge {
        lab: run.lab,
        wiretap,
        demand,
        sample: card.sample,
        keeper: keeper.id,
        now,
      }

      if @collisions.get(card.sample) is some(collisions) {
        longest_wait = collisions.max_scale() * (round_trip + tick) + tick
        if now - collisions.last <= longest_wait and has_later_chance(known, card) { continue }
      }

      expect not card.proposal.is_empty()
        or not has_room_for_rest(run.lab, card, slot => known.is_known_free(slot))

      if run.lab.network.loss > 0 { continue }
      if not can_be_rescued(run.lab, demand, keeper.id, card, now) { continue }

      // An attempt that's already under way may fail, but the next one mustn't.
      chance = Chance { sample: card.sample, step: card.begun.size, keeper: keeper.id }
      due[chance] = @due.get(chance) else (now + 2 * round_trip)
      expect now <= due[chance]
    }
  }

  @due = due
}

fn Rescues.record_collision(edit self, sample: Sample, instrument: InstrumentId, now: Second) {
  bookings = sample.journal.count(entry => entry.event is :booked(_) | :rescued(_))
  edit collisions = @collisions.get_or_insert(sample.card.sample, Collisions { bookings })
  if collisions.bookings != bookings { collisions = Collisions { bookings } }
  collisions.proposals.get_or_insert(instrument, []).push_unique(sample.card.proposed_in)
  collisions.last = now
}

// The keeper has been listening, and has had time to notice that the instrument is gone.
fn is_known_gone(lab: Lab, keeper: InstrumentId, id: InstrumentId, now: Second) -> Bool {
  lately = Span { first: now - silence(lab) - tick, last: now }
  for minute in lately.first.floor_div(60)..=now / 60 {
    if is_reachable(lab, keeper, id, instant(minute * 60)) { return false }
  }

  works_throughout(lab, keeper, lately)
}

fn is_in_danger(lab: Lab, keeper: InstrumentId, card: Card, now: Second) -> Bool {
  next = card.steps.get(card.begun.size) else return false
  if card.state is not :resting | :running or next.gap_before.max is none { return false }
  card.route.is_empty() or card.route.any(slot => is_known_gone(lab, keeper, slot.instrument, now))
}

// For all the keeper knows, a request on the next beat would still be answered in time.
fn has_later_chance(known: Knowledge, card: Card) -> Bool {
  lab = known.lab
  asked = known.now + tick
  gone = all_instruments(lab).filter(id => is_known_gone(lab, known.keeper, id, known.now))

  // Once the sample has set out on a route that breaks off further on, it may be too late.
  if card.route.first() is some(first) and not is_answered_by(lab, asked, first.start) {
    if card.route[1..].any(slot => gone.has(slot.instrument)) { return false }
  }

  has_room_for_rest(lab, card, slot => {
    is_answered_by(lab, asked, slot.start)
      and not gone.has(slot.instrument)
      and known.may_seem_free(slot)
  })
}

fn can_be_rescued(lab: Lab, demand: Demand, keeper: InstrumentId, card: Card, now: Second) -> Bool {
  delay = lab.network.max_delay
  lately = Span { first: now - delay - tick, last: now }  // Long enough for news to arrive.
  chain = rest_of_chain(card.steps, card.begun.size)

  // The keeper can't be blamed for asking an instrument that has only just gone.
  is_clear = chain.all(step => able_to(lab, step).all(id => {
    is_reachable(lab, keeper, id, lately) or is_known_gone(lab, keeper, id, now)
  }))

  is_clear and has_room_for_rest(lab, card, slot => {
    slot.start * 60 > now + 2 * delay
      and is_reachable(lab, keeper, slot.instrument, lately)
      and not demand.has_rival(card.sample, slot, lately.first - tick)
  })
}
