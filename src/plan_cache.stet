// The plans for a rack's stable samples that start too late to be booked yet.
//
// A backlog can't be planned afresh on every beat. But the planner picks the best plan there is, so
// taking other choices away doesn't change its answer. A plan therefore stands until some of its
// time is taken, or there's a new choice, as when a slot is given back.
import ./calendar { Booking }
import ./card { Card }
import ./hold { Hold }
import ./recipe { InstrumentId, Minute, SampleId, Slot, Step }

// Equal chains in one cache have the same id, which is far quicker to compare.
type ChainId = distinct Int

// A chain, the first minute at which it could start, and the holds that it has to fit around.
pub type Need { chain: ChainId, first: Minute, holds: List<Hold> }

data CachedPlan { need: Need, slots: List<Slot> }

pub type PlanCache {
  plans: Map<SampleId, CachedPlan> = Map(),
  // Every plan is still the best on these instruments, around these bookings.
  instruments: List<InstrumentId> = [],
  bookings: List<Booking> = [],
  chain_ids: Map<List<Step>, ChainId> = Map(),
  chain_at: Map<(SampleId, Size), ChainId> = Map(),  // By the position of the chain's first step.
}

pub fn PlanCache.new() -> PlanCache { PlanCache {} }

// What the sample needs for its next chain.
pub fn PlanCache.need(edit self, card: Card, first: Minute, holds: [Hold]) -> Need {
  chain = @chain_at.get_or_insert_by((card.sample, card.begun.size), () => {
    @chain_ids.get_or_insert(card.next_chain(), ChainId(@chain_ids.size))
  })

  Need { chain, first, holds }
}

// Drops each plan that may no longer be the best. No plan can use a slot that has ended by `now`.
pub fn PlanCache.update(edit self, instruments: [InstrumentId], bookings: [Booking], now: Minute) {
  if instruments == @instruments and bookings == @bookings { return }

  before = Set.of(@bookings)
  after = Set.of(bookings)
  is_time_freed = before.any(booking => booking.slot.end > now and not after.has(booking))
  if is_time_freed or instruments != @instruments { @plans.clear() }
  for taken in after.difference(before) {
    @plans.retain((_, plan) => not plan.slots.any(slot => slot.overlaps(taken.slot)))
  }

  @instruments = instruments
  @bookings = bookings
}

// Keeps a plan that was made with the instruments and bookings of the latest update.
pub fn PlanCache.put(edit self, sample: SampleId, take need: Need, take slots: List<Slot>) {
  @plans[sample] = CachedPlan { need, slots }
}

// When the best plan for this need starts, if that's known.
pub fn PlanCache.start_for(self, sample: SampleId, need: Need) -> Minute? {
  plan = try @plans.get(sample)
  start = plan.slots[0].start
  is_same_need = plan.need.chain == need.chain and plan.need.holds == need.holds
  if is_same_need and plan.need.first <= need.first <= start { start } else { none }
}
