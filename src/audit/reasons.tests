// Checks that each alarm, and each reason given for not booking, is true when it's written.
import /src/card { Card }
import /src/lab { Lab }
import /src/network { Second }
import /src/recipe { InstrumentId, SampleId, Slot }
import /src/sample { Setback }
import /src/simulation { Simulation }
import ./demand { Demand, has_room }
import ./facts { Span, able_to, keeper_after, rest_of_chain, silence, tick, works_throughout }
import ./wiretap { Wiretap }

// How a sample stood before a tick.
data Standing {
  entries: Size = 0,
  proposal: List<Slot> = [],
  first_revision: Int = 0,            // The card's revision when the proposal was first seen.
  granters: List<InstrumentId> = [],  // Those whose grants of it have arrived.
}

pub type Reasons { wiretap: Wiretap, before: Map<SampleId, Standing> = Map() }

pub fn Reasons.new() -> Reasons { Reasons { wiretap: Wiretap() } }

// Called before each tick.
pub fn Reasons.prepare(edit self, run: Simulation) {
  @wiretap.listen(run)
  for sample in run.samples() {
    card = sample.card
    edit standing = @before.get_or_insert(card.sample, Standing {})
    if card.proposal != standing.proposal or card.proposed_in > standing.first_revision {
      standing = Standing { proposal: card.proposal, first_revision: card.revision }
    }

    standing.entries = sample.journal.size
    for (sender, answer) in @wiretap.answers {
      is_grant = answer.is_granted and answer.sample == card.sample
      if is_grant and answer.revision >= standing.first_revision { standing.granters.push(sender) }
    }

    // The wiretap misses the quickest answers, but the card shows that they came.
    for slot in card.proposal {
      if not card.unanswered.has(slot.instrument) { standing.granters.push_unique(slot.instrument) }
    }
  }
}

// All that the audit knows of one sample at the end of a tick.
data Evidence {
  lab: read Lab,
  wiretap: read Wiretap,
  demand: read Demand,
  card: read Card,
  before: Standing,
  keeper: InstrumentId,
  now: Second,
}

// Called after each tick.
pub fn Reasons.check(self, run: Simulation, demand: Demand, now: Second) {
  for sample in run.samples() {
    card = sample.card
    before = @before.get(card.sample) else Standing {}
    for at in before.entries..sample.journal.size {
      entry = sample.journal[at]
      keeper = keeper_after(sample.journal[..=at])
      evidence = Evidence { lab: run.lab, wiretap: @wiretap, demand, card, before, keeper, now }
      if entry.event is :alarm(listener, silent) {
        expect listener == keeper and not evidence.is_in_touch(listener, silent)
      }

      if entry.event is :setback(setback) { evidence.check_setback(setback, entry.step) }
    }
  }
}

// The listener has recent news of the other, which hasn't broken down since.
fn Evidence.is_in_touch(self, listener: InstrumentId, other: InstrumentId) -> Bool {
  sent =
    (if listener == other { @now } else { @wiretap.last_news(listener, other) }) else return false
  @now - sent <= silence(@lab) and works_throughout(@lab, other, Span { first: sent, last: @now })
}

fn Evidence.check_setback(self, setback: Setback, next: Size) {
  chain = rest_of_chain(@card.steps, next)
  match setback {
    :no_instrument(step) => {
      expect next <= step < next + chain.size
      expect not able_to(@lab, @card.steps[step]).any(id => @is_in_touch(@keeper, id))
    }
    :no_slot(step) => {
      expect next <= step < next + chain.size
      ready = @card.begun[next - 1].end
      expect not has_room(@lab, chain[..step - next + 1], ready, slot => @is_known_free(slot))

      // The step that's named is one that some other sample is in the way of.
      expect able_to(@lab, @card.steps[step]).any(instrument => {
        @may_seem_taken(Slot { instrument, start: @now / 60, end: Int.max_value() })
      })
    }
    :refused(instrument) => {
      since = @now - 2 * (@lab.network.max_delay + tick)
      expect @before.proposal.any(slot => {
        slot.instrument == instrument and @demand.has_rival(@card.sample, slot, since)
      })
    }
    :unconfirmed(instrument) => {
      expect @before.proposal.any(slot => slot.instrument == instrument)
      expect not @before.granters.has(instrument)
    }
    :went_silent(instrument) => {
      expect @before.proposal.any(slot => slot.instrument == instrument)
      expect not @is_in_touch(@keeper, instrument)
    }
  }
}

// Another sample has wanted the time since the keeper last had news of that calendar.
fn Evidence.may_seem_taken(self, slot: Slot) -> Bool {
  sent = @wiretap.last_news(@keeper, slot.instrument) else @now
  @demand.has_rival(@card.sample, slot, sent - tick)
}

fn Evidence.is_known_free(self, slot: Slot) -> Bool {
  slot.start * 60 > @now and @is_in_touch(@keeper, slot.instrument) and not @may_seem_taken(slot)
}
