// Checks that a slot leaves its calendar once it's given back, or its sample is lost or in doubt.
import /src/calendar { Booking }
import /src/network { Second }
import /src/recipe { InstrumentId, SampleId }
import /src/simulation { Simulation }
import ./facts { Span, is_reachable, slots_in_use, tick }

// For each slot that's booked for no reason, the time since which its release could have been sent.
pub type Releases { owed_since: Map<Booking, Second> = Map() }

pub fn Releases.new() -> Releases { Releases {} }

// The instrument that has the sample, if its card says that `granter` has yet to hear of a change.
fn keeper_owing(run: Simulation, id: SampleId, granter: InstrumentId) -> InstrumentId? {
  keeper = try run.instruments.first_where(instrument => {
    instrument.rack.any(sample => sample.card.sample == id and sample.card.unanswered.has(granter))
  })

  keeper.id
}

// Called after each tick.
pub fn Releases.check(edit self, run: Simulation, now: Second) {
  var in_use = Set<Booking>(), owed_since = Map<Booking, Second>()
  for sample in run.samples() {
    for slot in slots_in_use(sample.card) {
      in_use.add(Booking { sample: sample.card.sample, slot })
    }
  }

  one_way = run.lab.network.max_delay + tick
  for granter in run.instruments {
    if not granter.is_working { continue }
    for booking in granter.calendar.bookings {
      expect booking.slot.instrument == granter.id and booking.slot.end * 60 > now
      if in_use.has(booking) { continue }
      keeper = keeper_owing(run, booking.sample, granter.id)
        else panic("some card has yet to give it back")

      // There's no limit on the time that a release takes if messages can be lost.
      lately = Span { first: now - one_way, last: now }
      if run.lab.network.loss > 0 or not is_reachable(run.lab, keeper, granter.id, lately) {
        continue
      }

      owed_since[booking] = @owed_since.get(booking) else now
      expect now - owed_since[booking] < one_way
    }
  }

  @owed_since = owed_since
}
