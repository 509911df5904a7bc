// Checks that no sample leaves a stable point on a route that its keeper has reason to distrust.
import /src/lab { Lab }
import /src/recipe { InstrumentId, Minute, Slot }
import /src/simulation { Simulation }
import ./facts { Span, instant, is_reachable, keeper_after, silence, tick, works_throughout }

// At this minute, a keeper was shown that an instrument is broken, or sent a sample to count on it.
data Contact { at: Minute, keeper: InstrumentId, other: InstrumentId }

pub fn check_departures(ended: Simulation) {
  var seen_broken = List<Contact>(), counted_on = List<Contact>()
  for sample in ended.samples() {
    var route = List<Slot>()
    for i in 1..sample.journal.size {
      entry = sample.journal[i]
      at = entry.at
      keeper = keeper_after(ended.lab, sample.journal[..i])
      match entry.event {
        :booked(slots) => route = slots
        :moved(from, to) => seen_broken.push(Contact { at, keeper: to, other: from })
        :missed_slot(slot) => seen_broken.push(Contact { at, keeper, other: slot.instrument })
        :began(_) if sample.card.steps[entry.step].gap_before.max is none => for slot in route {
          counted_on.push(Contact { at, keeper, other: slot.instrument })
        }
        else => {}
      }
    }
  }

  for departure in counted_on {
    expect not seen_broken.has(departure)
    expect not has_been_silent(ended.lab, departure)
  }
}

// The keeper has listened for long enough, and no bulletin can have reached it in that time.
fn has_been_silent(lab: Lab, contact: Contact) -> Bool {
  now = contact.at * 60
  since = now - silence(lab)
  for sent in since.round_up(tick)..now by tick {
    if is_reachable(lab, contact.keeper, contact.other, instant(sent)) { return false }
  }

  since > 0 and works_throughout(lab, contact.keeper, Span { first: since - 1, last: now })
}
