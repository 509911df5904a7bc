// How an instrument chooses which slots to ask for, for the samples on its rack.
import ./calendar { Booking, Calendar }
import ./card { Card }
import ./hold { Hold, during, first_free }
import ./network { Second }
import ./peers { Peers, tick_seconds }
import ./plan_cache { Need, PlanCache }
import ./planner { Availability, Plan, Window, forever, plan }
import ./recipe { InstrumentId, Minute, Slot, longest_lead }
import ./sample { Sample, Setback }

// The time allowed for repeating lost requests, beyond one round trip.
const retry_seconds = 90

// A stable sample books no more than this much sooner than it has to. If a backlog filled the
// calendars, there'd be no room left for rescues.
const booking_ahead_minutes = 3

// One pass over a rack. Both lists of bookings include what the pass has proposed so far, so that
// samples on the same rack don't compete.
type Round {
  now: Second,
  keeper: InstrumentId,
  peers: read Peers,
  answering: List<InstrumentId>,
  bookings: List<Booking>,
  // The keeper's, from its calendar. Its bulletin is a beat older, and this may be the last beat.
  own_bookings: List<Booking>,
  put_off: Set<Need> = Set(),  // Those for which this pass has found no plan that starts in time.
}

// What a sample on the rack needs from this pass.
type Job =
  | departure    // Slots for its next chain, as it's stable.
  | rescue       // New slots for the rest of a chain that's under way.
  | late_rescue  // Other slots than those it's asking for, as their grants may come too late.

// Reacts to any silent instrument that the sample is counting on.
pub fn watch(edit sample: Sample, keeper: InstrumentId, peers: Peers, now: Second) {
  // Silence never costs a sample that's under way its route.
  claim sample.card.route == old sample.card.route
    or (sample.card.is_stable() and sample.card.route.is_empty())
  claim sample.card.proposal == old sample.card.proposal or sample.card.proposal.is_empty()

  if first_silent(sample.card.proposal, peers, now) is some(silent) {
    sample.give_up_proposal(now / 60, :went_silent(silent))
  }

  silent = first_silent(sample.card.route, peers, now) else return
  sample.note_once(now / 60, :alarm(keeper, silent))

  // The silence may only be the network's. A stable sample has nothing to lose by booking again,
  // but one that's under way keeps its route until it has another.
  if sample.card.is_stable() {
    sample.card.withdraw()
    sample.note(now / 60, :withdrawn)
  }
}

fn first_silent(slots: [Slot], peers: Peers, now: Second) -> InstrumentId? {
  slots.first_where(slot => peers.is_silent(slot.instrument, now))?.instrument
}

// Makes a proposal for each sample that needs slots and can have them. Rescues choose first.
pub fn propose_for_rack(
  edit rack: [Sample],
  edit cache: PlanCache,
  keeper: InstrumentId,
  calendar: Calendar,
  peers: Peers,
  now: Second,
  may_depart: Bool = true,
) {
  claim if now >= 0 and every sample in old rack { sample.card.starts_after(now / 60) } {
    every sample in rack { sample.card.starts_after(now / 60) }
  }

  if not rack.any(sample => job_for(sample, keeper, peers, now) is not none) { return }
  var round = Round {
    now,
    keeper,
    peers,
    answering: peers.answering(now),
    bookings: peers.bookings(),
    own_bookings: calendar.bookings,
  }

  for sample in rack { round.add(sample.card, sample.card.wanted()) }

  var at_risk = List<(Minute, Size, Job)>()
  for at, sample in rack {
    deadline = sample.card.deadline() else continue
    if job_for(sample, keeper, peers, now) is some(job) { at_risk.push((deadline, at, job)) }
  }

  for (deadline, at, job) in at_risk.sorted_by(((deadline, _, _)) => deadline) {
    if job == :late_rescue {
      round.replace_late_rescue(edit rack[at], deadline)
    } else {
      round.propose_rescue(edit rack[at], deadline)
    }
  }

  if not may_depart { return }
  round.update_cache(edit cache)
  for edit sample in rack {
    // The first test saves searching the routes of those that are under way again.
    if sample.card.is_stable() and job_for(sample, keeper, peers, now) == :departure {
      round.propose_departure(edit sample, edit cache)
    }
  }
}

fn job_for(sample: Sample, keeper: InstrumentId, peers: Peers, now: Second) -> Job? {
  card = sample.card
  if not card.has_steps_to_begin() { return none }
  if not card.proposal.is_empty() {
    return if is_late_rescue(sample, keeper, peers) { :late_rescue } else { none }
  }

  if not card.route.is_empty() and first_silent(card.route, peers, now) is none { return none }
  if not card.is_stable() { return :rescue }

  // A sample whose rescue was refused can become stable during its wait, by going on along its old
  // route or by a ruling. Only a rescue has reason to cut that wait short, so this one sits it out.
  if sample.rescue_backoff.is_over(now) { :departure } else { none }
}

// The first minute that leaves a comfortable time to collect the grants.
fn Round.comfortable_start(self) -> Minute {
  (@now + @peers.round_trip() + retry_seconds).ceil_div(60)
}

fn Round.latest_start(self) -> Minute { @comfortable_start() + booking_ahead_minutes }

fn Round.add(edit self, card: Card, slots: [Slot]) {
  for slot in slots {
    booking = Booking { sample: card.sample, slot }
    @bookings.push(booking)
    if slot.instrument == @keeper { @own_bookings.push(booking) }
  }
}

fn Round.propose(edit self, edit sample: Sample, slots: [Slot]) {
  // allow(slow-guard): the planner isn't proved, so the card checks each of its plans.
  sample.card.propose(slots)
  sample.asking_since = @now
  @add(sample.card, slots)
}

fn taken_by_others(bookings: [Booking], card: Card) -> List<Slot> {
  bookings.filter_map(booking => if booking.sample != card.sample { booking.slot } else { none })
}

fn Round.availability(self, card: Card, holds: [Hold]) -> Availability {
  Availability { instruments: @answering, taken: taken_by_others(@bookings, card), holds }
}

// The setback, if some step of the sample's chain has only silent instruments.
fn Round.lack_of_instrument(self, card: Card) -> Setback? {
  chain = card.next_chain()
  offset = try chain.find_where(step => step.capable.all(id => @peers.is_silent(id, @now)))
  :no_instrument(card.begun.size + offset)
}

fn Round.update_cache(self, edit cache: PlanCache) {
  cache.update(@answering, @bookings, @now / 60)
}

// Proposes a chain for a stable sample, unless it's better off waiting.
fn Round.propose_departure(edit self, edit sample: Sample, edit cache: PlanCache) {
  claim if @now >= 0 and (old sample).card.starts_after(@now / 60) {
    sample.card.starts_after(@now / 60)
  }

  first = first_free(sample.merged_holds, max(sample.card.earliest_start(), @comfortable_start()))
  if first > @latest_start() { return }

  // A plan that sets out in time can't reach any later hold, and no other plan is used.
  chain = sample.card.next_chain()
  holds = during(sample.merged_holds, first, @latest_start() + longest_lead(chain))

  // It takes two memories to spare a backlog most of its planning. `put_off` serves every sample
  // with the same need, but only for this pass. The cache lasts from beat to beat, but each plan
  // serves only its own sample, as it was made with that sample's own bookings counted as free.
  need = cache.need(sample.card, first, holds)
  if @put_off.has(need) { return }
  if cache.start_for(sample.card.sample, need) is some(start) and start > @latest_start() {
    @put_off.add(need)
    return
  }

  if @lack_of_instrument(sample.card) is some(setback) {
    return sample.note_once(@now / 60, :setback(setback))
  }

  // A plan that left out an instrument could be far worse, and this sample can afford to wait.
  if chain.any(step => step.capable.any(id => @peers.is_unheard(id, @now))) { return }

  :found(slots) = plan(chain, Window { first, last: forever }, @availability(sample.card, holds))
    else panic("each step has an instrument that's answering, and every slot and hold ends")
  if slots[0].start <= @latest_start() {
    @propose(edit sample, slots)
    @update_cache(edit cache)
  } else {
    @put_off.add(need)
    cache.put(sample.card.sample, need, slots)
  }
}

// Proposes new slots for the rest of a chain that's under way, or notes why there are none.
fn Round.propose_rescue(edit self, edit sample: Sample, deadline: Minute) {
  claim if @now >= 0 and (old sample).card.starts_after(@now / 60) {
    sample.card.starts_after(@now / 60)
  }

  if not sample.rescue_backoff.is_over(@now) and @can_sit_out_beat(sample, deadline) { return }
  match @find_rescue(sample, deadline) {
    :found(slots) => {
      sample.rescue_backoff.cut_short(@now)
      @propose(edit sample, @plan_on_keeper_if_late(sample, deadline, slots, @now) else slots)
    }
    :stopped_by(setback) => sample.note_once(@now / 60, :setback(setback))
    :awaiting_news => {}
  }
}

// Whether a rescue that sits out this beat could still be granted its slots if it asks on the next.
fn Round.can_sit_out_beat(self, sample: Sample, deadline: Minute) -> Bool {
  card = sample.card

  // Even with no delay, a request that's sent as a minute begins is too late for that minute.
  answered = (@now + tick_seconds + max(@peers.round_trip(), 1)).ceil_div(60)

  // Setting out on the old route fixes when the later steps have to start.
  if card.route.first() is some(slot) and slot.start < answered {
    if first_silent(card.route[1..], @peers, @now) is not none { return false }
  }

  window = Window { first: max(card.earliest_start(), answered), last: deadline }
  availability = @availability(card, sample.merged_holds)
  plan(card.next_chain(), window, availability) is :found(_)
}

type Finding = found(List<Slot>) | stopped_by(Setback) | awaiting_news

// Looks for a rescue on all the instruments that are answering.
fn Round.find_rescue(self, sample: Sample, deadline: Minute) -> Finding {
  claim if result is :found(slots) { slots.first() is some(first) and first.start > @now / 60 }

  card = sample.card
  if @lack_of_instrument(card) is some(setback) { return :stopped_by(setback) }
  match @plan_rescue(card, deadline, @availability(card, sample.merged_holds)) {
    :found(slots) => :found(slots)
    :blocked(offset) => @explain_block(sample, deadline, offset)
  }
}

// Why a rescue is blocked at this position in its chain.
fn Round.explain_block(self, sample: Sample, deadline: Minute, offset: Size) -> Finding {
  card = sample.card
  step = card.begun.size + offset

  // Just after a repair, the others may be free and not yet have been heard from.
  if not card.steps[step].capable.any(id => @answering.has(id)) { return :awaiting_news }
  if sample.merged_holds.is_empty() { return :stopped_by(:no_slot(step)) }

  without_holds = @plan_rescue(card, deadline, @availability(card, []))
  :stopped_by(
    if without_holds == :blocked(offset) { :no_slot(step) } else { :blocked_by_hold(step) }
  )
}

// Plans the rest of a chain that's under way. It leaves as much of the usual time for collecting
// grants as the limits allow, down to what's left of this minute.
fn Round.plan_rescue(self, card: Card, deadline: Minute, availability: Availability) -> Plan {
  claim if result is :found(slots) { slots.first() is some(first) and first.start > @now / 60 }

  chain = card.next_chain()
  soonest = max(card.earliest_start(), @now / 60 + 1)
  soonest_plan = plan(chain, Window { first: soonest, last: deadline }, availability)
  if soonest_plan is :blocked(_) { return soonest_plan }

  for first in reverse soonest + 1..=min(@comfortable_start(), deadline) {
    later_plan = plan(chain, Window { first, last: deadline }, availability)
    if later_plan is :found(_) { return later_plan }
  }

  soonest_plan
}

// The rule about using the sample's own instrument, which needs no answer from the network. If the
// answer to a request for these slots could come too late, the keeper does the rest of the chain
// alone, where it can. This applies both to a new plan and to a request that's already out.
fn Round.plan_on_keeper_if_late(
  self,
  sample: Sample,
  deadline: Minute,
  slots: [Slot],
  asked: Second,
) -> List<Slot>? {
  if not is_too_late(slots, asked, @peers) { return none }
  taken = taken_by_others(@own_bookings, sample.card)
  alone = Availability { instruments: [@keeper], taken, holds: sample.merged_holds }
  :found(own_slots) = @plan_rescue(sample.card, deadline, alone) else return none
  own_slots
}

fn is_too_late(slots: [Slot], asked: Second, peers: Peers) -> Bool {
  slots.first() is some(first) and peers.answered_by(asked) > first.start * 60
}

// Whether a rescue lacks a grant from another instrument, which may not come before it's needed.
fn is_late_rescue(sample: Sample, keeper: InstrumentId, peers: Peers) -> Bool {
  card = sample.card
  not card.is_stable()
    and is_too_late(card.proposal, sample.asking_since, peers)
    and card.proposal.any(slot => slot.instrument != keeper and card.awaits(slot.instrument))
}

// Since the sample asked, it may have been moved, or its keeper may have come free.
fn Round.replace_late_rescue(edit self, edit sample: Sample, deadline: Minute) {
  claim if @now >= 0 and (old sample).card.starts_after(@now / 60) {
    sample.card.starts_after(@now / 60)
  }

  slots =
    @plan_on_keeper_if_late(sample, deadline, sample.card.proposal, sample.asking_since) else return
  sample.card.drop_proposal()
  @propose(edit sample, slots)
}
