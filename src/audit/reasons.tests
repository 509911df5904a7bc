// Checks that each alarm, and each reason given for not booking, is true when it's written.
import /src/card { Card }
import /src/network { Second }
import /src/recipe { InstrumentId, SampleId, Slot }
import /src/sample { Setback }
import /src/simulation { Simulation }
import ./demand { Demand }
import ./facts { able_to, keeper_after, rest_of_chain, tick }
import ./knowledge { Knowledge }
import ./searches { has_room }
import ./wiretap { Wiretap }

// How a sample stood before a tick.
data Standing {
  entries: Size = 0,
  proposal: List<Slot> = [],
  first_revision: Int = 0,            // The card's revision when the proposal was first seen.
  granters: List<InstrumentId> = [],  // Those whose grants of it have arrived.
}

pub type Reasons { before: Map<SampleId, Standing> = Map() }

pub fn Reasons.new() -> Reasons { Reasons {} }

// Called before each tick.
pub fn Reasons.prepare(edit self, run: Simulation, wiretap: Wiretap) {
  for sample in run.samples() {
    card = sample.card
    edit standing = @before.get_or_insert(card.sample, Standing {})
    if card.proposal != standing.proposal or card.proposed_in > standing.first_revision {
      standing = Standing { proposal: card.proposal, first_revision: card.revision }
    }

    standing.entries = sample.journal.size
    for (sender, answer) in wiretap.answers {
      is_grant = answer.is_granted and answer.sample == card.sample
      if is_grant and answer.revision >= standing.first_revision { standing.granters.push(sender) }
    }

    // The wiretap misses the quickest answers, but the card shows that they came.
    for slot in card.proposal {
      if not card.unanswered.has(slot.instrument) { standing.granters.push_unique(slot.instrument) }
    }
  }
}

// Called after each tick.
pub fn Reasons.check(self, run: Simulation, wiretap: Wiretap, demand: Demand, now: Second) {
  for sample in run.samples() {
    card = sample.card
    before = @before.get(card.sample) else Standing {}
    for at in before.entries..sample.journal.size {
      entry = sample.journal[at]
      keeper = keeper_after(run.lab, sample.journal[..=at])
      known = Knowledge { lab: run.lab, wiretap, demand, sample: card.sample, keeper, now }
      if entry.event is :alarm(listener, silent) {
        expect listener == keeper and not known.is_in_touch(silent)
      }

      if entry.event is :setback(setback) {
        check_setback(known, card, before, setback, entry.step)
      }
    }
  }
}

fn check_setback(known: Knowledge, card: Card, before: Standing, setback: Setback, next: Size) {
  lab = known.lab
  chain = rest_of_chain(card.steps, next)
  match setback {
    :no_instrument(step) => {
      expect next <= step < next + chain.size
      expect not able_to(lab, card.steps[step]).any(id => known.is_in_touch(id))
    }
    :no_slot(step) => {
      expect next <= step < next + chain.size
      ready = card.begun[next - 1].end

      // There'd be no room even with no holds, as some other sample is in the way of this step.
      expect not has_room(lab, [], chain[..=step - next], ready, slot => known.is_known_free(slot))
      expect able_to(lab, card.steps[step]).any(instrument => {
        known.may_seem_taken(Slot { instrument, start: known.now / 60, end: Int.max_value() })
      })
    }
    :blocked_by_hold(step) => {
      expect next <= step < next + chain.size
      ready = card.begun[next - 1].end
      way = chain[..=step - next]
      holds = lab.samples[Int(card.sample)].holds
      expect not has_room(lab, holds, way, ready, slot => known.is_known_free(slot))
      expect has_room(lab, [], way, ready, slot => {
        slot.start * 60 > known.now and known.may_seem_free(slot)
      })
    }
    :refused(instrument) => {
      since = known.now - 2 * (lab.network.max_delay + tick)
      expect before.proposal.any(slot => {
        slot.instrument == instrument and known.demand.has_rival(card.sample, slot, since)
      })
    }
    :unconfirmed(instrument) => {
      expect before.proposal.any(slot => slot.instrument == instrument)
      expect not before.granters.has(instrument)
    }
    :went_silent(instrument) => {
      expect before.proposal.any(slot => slot.instrument == instrument)
      expect not known.is_in_touch(instrument)
    }
  }
}
