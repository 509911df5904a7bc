// Remembers which slots have lately been taken.
import /src/calendar { Booking }
import /src/network { Second }
import /src/recipe { SampleId, Slot }
import /src/simulation { Simulation }
import ./facts { slots_in_use }

pub type Demand {
  last_seen: Map<Booking, Second> = Map(),  // When each slot was last in a calendar or on a card.
  booked_since: Map<Booking, Second> = Map(),  // When each that's in a calendar now was put there.
}

pub fn Demand.new() -> Demand { Demand {} }

pub fn Demand.record(edit self, run: Simulation, now: Second) {
  var booked_since = Map<Booking, Second>()
  for granter in run.instruments {
    for booking in granter.calendar.bookings {
      @last_seen[booking] = now
      booked_since[booking] = @booked_since.get(booking) else now
    }
  }

  @booked_since = booked_since
  for sample in run.samples() {
    for slot in slots_in_use(sample.card) {
      @last_seen[Booking { sample: sample.card.sample, slot }] = now
    }
  }
}

// Whether another sample has booked or asked for any of this time, at or after `since`.
pub fn Demand.has_rival(self, sample: SampleId, slot: Slot, since: Second) -> Bool {
  @last_seen.any((other, seen) => seen >= since and is_in_the_way(other, sample, slot))
}

// Whether some of this time has been in the calendar for another sample, ever since `since`.
pub fn Demand.has_stayed_taken(self, sample: SampleId, slot: Slot, since: Second) -> Bool {
  @booked_since.any((other, from) => from <= since and is_in_the_way(other, sample, slot))
}

fn is_in_the_way(other: Booking, sample: SampleId, slot: Slot) -> Bool {
  overlaps = other.slot.start < slot.end and slot.start < other.slot.end
  other.sample != sample and other.slot.instrument == slot.instrument and overlaps
}
