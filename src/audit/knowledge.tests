// What the instrument that has a sample can be expected to know, at the end of a tick.
import /src/lab { Lab }
import /src/network { Second }
import /src/recipe { InstrumentId, SampleId, Slot }
import ./demand { Demand }
import ./facts { Span, silence, tick, works_throughout }
import ./wiretap { Wiretap }

pub data Knowledge {
  lab: read Lab,
  wiretap: read Wiretap,
  demand: read Demand,
  sample: SampleId,
  keeper: InstrumentId,
  now: Second,
}

// The keeper has recent news of the other, which hasn't broken down since.
pub fn Knowledge.is_in_touch(self, other: InstrumentId) -> Bool {
  sent =
    (if other == @keeper { @now } else { @wiretap.last_news(@keeper, other) }) else return false
  @now - sent <= silence(@lab) and works_throughout(@lab, other, Span { first: sent, last: @now })
}

// Another sample has wanted the time since the keeper last had news of that calendar.
pub fn Knowledge.may_seem_taken(self, slot: Slot) -> Bool {
  sent = @wiretap.last_news(@keeper, slot.instrument) else @now
  @demand.has_rival(@sample, slot, sent - tick)
}

pub fn Knowledge.is_known_free(self, slot: Slot) -> Bool {
  slot.start * 60 > @now and @is_in_touch(slot.instrument) and not @may_seem_taken(slot)
}

// The keeper has had news of that calendar, and the news may have shown the time as free.
pub fn Knowledge.may_seem_free(self, slot: Slot) -> Bool {
  sent = @wiretap.last_news(@keeper, slot.instrument) else return false
  not @demand.has_stayed_taken(@sample, slot, sent)
}
