// Remembers which slots have lately been taken, and searches the rest for room.
import /src/calendar { Booking }
import /src/hold { Hold }
import /src/lab { Lab }
import /src/network { Second }
import /src/recipe { InstrumentId, Minute, SampleId, Slot, Step }
import /src/simulation { Simulation }
import ./facts { able_to }
import ./releases { slots_in_use }

pub type Demand {
  last_seen: Map<Booking, Second> = Map(),  // When each slot was last in a calendar or on a card.
  booked_since: Map<Booking, Second> = Map(),  // When each that's in a calendar now was put there.
}

pub fn Demand.new() -> Demand { Demand {} }

pub fn Demand.record(edit self, run: Simulation, now: Second) {
  var booked_since = Map<Booking, Second>()
  for granter in run.instruments {
    for booking in granter.calendar.bookings {
      @last_seen[booking] = now
      booked_since[booking] = @booked_since.get(booking) else now
    }
  }

  @booked_since = booked_since
  for sample in run.samples() {
    for slot in slots_in_use(sample.card) {
      @last_seen[Booking { sample: sample.card.sample, slot }] = now
    }
  }
}

// Whether another sample has booked or asked for any of this time, at or after `since`.
pub fn Demand.has_rival(self, sample: SampleId, slot: Slot, since: Second) -> Bool {
  @last_seen.any((other, seen) => seen >= since and is_in_the_way(other, sample, slot))
}

// Whether some of this time has been in the calendar for another sample, ever since `since`.
pub fn Demand.has_stayed_taken(self, sample: SampleId, slot: Slot, since: Second) -> Bool {
  @booked_since.any((other, from) => from <= since and is_in_the_way(other, sample, slot))
}

fn is_in_the_way(other: Booking, sample: SampleId, slot: Slot) -> Bool {
  overlaps = other.slot.start < slot.end and slot.start < other.slot.end
  other.sample != sample and other.slot.instrument == slot.instrument and overlaps
}

// Tries every start on every instrument, for the steps that follow one which ended at `ready`.
pub fn has_room(
  lab: Lab,
  holds: [Hold],
  chain: [Step],
  ready: Minute,
  is_open: fn(Slot) -> Bool,
) -> Bool {
  var ends: List<Minute> = [ready]
  for step in chain {
    longest = step.gap_before.max else panic("the chain is under way")
    var starts = Set<Minute>()
    for end in ends {
      for gap in step.gap_before.min..=longest { starts.add(end + gap) }
    }

    able = able_to(lab, step)
    ends = starts.keys()
      .filter(start => not holds.any(hold => hold.from <= start < hold.until))
      .filter(start => able.any(instrument => is_open(Slot {
        instrument,
        start,
        end: start + step.minutes,
      })))
      .map(start => start + step.minutes)
  }

  not ends.is_empty()
}
