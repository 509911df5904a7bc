// Checks that no instrument is promised to two samples at once, or works on two.
import /src/recipe { InstrumentId, Slot }
import /src/sample { Sample }
import /src/simulation { Simulation }
import ./facts { broken_at }

// What a card calls confirmed really is in the instrument's calendar, and for no other sample.
pub fn check_promises(run: Simulation) {
  for sample in run.samples() {
    card = sample.card
    running = if card.state == :running { card.begun.last_items(1) } else { [] }
    for slot in card.route + running {
      overlapping = run.instruments[Int(slot.instrument)].calendar.bookings.filter(
        booking => booking.slot.start < slot.end and slot.start < booking.slot.end
      )
      expect overlapping.any(booking => booking.slot == slot)
      expect overlapping.all(booking => booking.sample == card.sample)
    }
  }
}

pub fn check_no_shared_instrument(run: Simulation) {
  var in_use = Set<(InstrumentId, Int)>()
  for sample in run.samples() {
    for slot in steps_run(sample) {
      for minute in slot.start..(broken_at(run.lab, slot) else slot.end) {
        expect not in_use.has((slot.instrument, minute))
        in_use.add((slot.instrument, minute))
      }
    }
  }
}

fn steps_run(sample: Sample) -> List<Slot> {
  sample.journal.filter_map(entry => if entry.event is :began(slot) { slot } else { none })
}
