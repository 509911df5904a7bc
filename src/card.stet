// The card that travels with a sample, and says what was done to it and where it goes next.
//
// There's one card for each sample, and it's never sent over the network. So only the instrument
// that has the sample can book for it, and no lost or repeated message can start a step.
import ./calendar { Request }
import ./chemist { Doubt, Ruling }
import ./hold { Hold, all_start_outside, check_starts, is_on_hold }
import ./recipe { InstrumentId, Minute, SampleId, Slot, Step }
import ./recipe { all_began_in_time, all_fit, check_route, fits, is_route }
import ./recipe { chain_from, is_stable_after }

pub type State =
  | resting
  | running
  | finished
  | spoiled    // Its next step didn't begin within the maximum gap.
  | in_doubt   // The instrument broke down during its last step, which may or may not have worked.
  | discarded  // A chemist threw it out while it was in doubt.

pub unique type Card {
  pub readonly sample: SampleId,
  pub readonly steps: List<Step>,
  pub readonly arrived: Minute,
  pub readonly holds: List<Hold>,  // As the lab gives them.
  pub readonly state: State = :resting,
  // A slot for each step that has or may have happened. One that a chemist has ruled to have
  // happened ends at its breakdown.
  pub readonly begun: List<Slot> = [],
  pub readonly route: List<Slot> = [],     // Confirmed slots for the steps that come next.
  pub readonly proposal: List<Slot> = [],  // Slots that replace the route once all are granted.
  pub readonly revision: Int = 0,
  // The revision that first asked for the proposal. A later one asks for the same slots again.
  pub readonly proposed_in: Int = 0,
  awaited: List<InstrumentId> = [],  // The instruments that have yet to grant the proposal.
  // The instruments that have yet to grant the latest change to their slots.
  pub readonly unanswered: List<InstrumentId> = [],
  pub readonly interrupted_at: Minute = 0,  // When it was last put in doubt.
  // The latest slot that it missed, as its instrument was broken.
  pub readonly missed: ProofOnly<Slot?> = proof_only(none),
  // A chemist has ruled on it, and it hasn't been booked since.
  pub readonly is_back_from_chemist: ProofOnly<Bool> = proof_only(false),
}
  // What has been done and what is booked both keep to the recipe, and a booking is never partial.
  claim all_began_in_time(@steps, @arrived, @begun)
  claim @route.is_empty() or is_route(@steps, @begun.size, last_end(@arrived, @begun), @route)
  claim @proposal.is_empty() or is_route(@steps, @begun.size, last_end(@arrived, @begun), @proposal)

  // No step has started during a hold, and none is booked or asked for that would.
  claim all_start_outside(@holds, @begun)
  claim all_start_outside(@holds, @route) and all_start_outside(@holds, @proposal)
  claim every method { @sample == old @sample and @holds == old @holds }

  // An instrument counts as unanswered for as long as the proposal lacks its grant.
  claim @proposed_in <= @revision
  claim every slot in @proposal {
    if @awaits(slot.instrument) { @unanswered.has(slot.instrument) }
  }

  // A sample that's under way keeps a route, unless it was set aside for a chemist or missed the
  // slot for its next step.
  claim if @route.is_empty() and @state != :in_doubt and not is_stable_after(@steps, @begun.size) {
    @is_back_from_chemist
      or (@missed is some(slot) and fits(@steps[@begun.size], last_end(@arrived, @begun), slot))
  }

  // Only such a sample can spoil.
  claim if @state == :spoiled {
    (@is_back_from_chemist or @missed is not none) and not is_stable_after(@steps, @begun.size)
  }
  claim every method except [miss_slot] { @missed == old @missed }
  claim every method except [follow_ruling] {
    if @is_back_from_chemist { old @is_back_from_chemist }
  }
  claim if @is_back_from_chemist { @route.is_empty() and @state is not :running | :in_doubt }

  // A step is in doubt from a minute inside its slot.
  claim if @state == :in_doubt {
    @begun.last() is some(slot) and slot.start < @interrupted_at < slot.end
  }
  claim every method except [interrupt] { @interrupted_at == old @interrupted_at }

  // A sample that's finished, spoiled, in doubt or discarded has no slots. It stays as it is, but
  // for a ruling on one that's in doubt.
  claim @state is :resting | :running or (@route.is_empty() and @proposal.is_empty())
  claim every method except [follow_ruling] {
    old @state is :resting | :running or (@state == old @state and @begun == old @begun)
  }

  // But for a ruling, the record of begun steps only grows, so no step's turn comes twice. Each is
  // begun for its whole length.
  claim every method except [follow_ruling] {
    done = (old @begun).size
    @begun.size >= done
      and @begun[..done] == old @begun
      and all_fit(@steps, done, (old self).ready(), @begun[done..])
  }

  // A running step either lasts until its slot ends, or is put in doubt.
  claim every method except [end_step_if_due] {
    if old @state == :running { @state is :running | :in_doubt and @begun == old @begun }
  }

  // Only a grant confirms a slot. This binds a new method to the rule that src/agreement relies on.
  claim every method except [record_grant] {
    every slot: Slot {
      if @relies_on(slot) { (old self).relies_on(slot) }
    }
  }

  // A grant counts for as long as its proposal stands, whatever becomes of the old route.
  claim every method {
    if @proposal == old @proposal {
      every slot in @proposal {
        if not (old self).awaits(slot.instrument) { not @awaits(slot.instrument) }
      }
    }
  }

fn last_end(arrived: Minute, begun: [Slot]) -> Minute { begun.last()?.end else arrived }

pub fn Card.new(
  sample: SampleId,
  take steps: List<Step>,
  arrived: Minute,
  take holds: List<Hold>,
) -> Card {
  require is_stable_after(steps, 0)
  claim result.missed is none
  claim result.sample == sample and result.holds == old holds

  Card { sample, steps, arrived, holds }
}

// The time that the next step's gap is measured from. It's in the future while a step is running.
pub fn Card.ready(self) -> Minute { last_end(@arrived, @begun) }

pub fn Card.earliest_start(self) -> Minute {
  require @has_steps_to_begin()

  @ready() + @steps[@begun.size].gap_before.min
}

// The steps from the next one to begin through to a stable point.
pub fn Card.next_chain(self) -> [Step] { chain_from(@steps, @begun.size) }

// The last minute at which the next step may begin. A stable sample has none.
pub fn Card.deadline(self) -> Minute? {
  step = try @steps.get(@begun.size)
  @ready() + try step.gap_before.max
}

pub fn Card.is_stable(self) -> Bool { is_stable_after(@steps, @begun.size) }

pub fn Card.is_in_progress(self) -> Bool { @state is :resting | :running }

pub fn Card.has_steps_to_begin(self) -> Bool { @is_in_progress() and @begun.size < @steps.size }

pub fn Card.running_slot(self) -> Slot? {
  if @state == :running { @begun.last() } else { none }
}

// What a chemist has to settle before the sample can go on.
pub fn Card.doubt(self) -> Doubt? {
  if @state != :in_doubt { return none }
  Doubt { sample: @sample, action: @steps[@begun.size - 1].action }
}

// Every slot that the sample needs kept. The running one counts, or a request would give it away.
pub fn Card.wanted(self) -> List<Slot> {
  var slots = @route + @proposal
  if @running_slot() is some(slot) { slots.push(slot) }
  slots
}

pub spec fn Card.wants(self, slot: Slot) -> Bool { @relies_on(slot) or @proposal.has(slot) }

// The proposal still lacks this instrument's grant.
pub fn Card.awaits(self, instrument: InstrumentId) -> Bool { @awaited.has(instrument) }

// Whether the answer to a request of this revision is an answer to the proposal.
pub fn Card.is_proposed_in(self, revision: Int) -> Bool {
  not @proposal.is_empty() and @proposed_in <= revision
}

// The slot is running, is on the route, or is a proposed one that has been granted.
pub spec fn Card.relies_on(self, slot: Slot) -> Bool {
  (@state == :running and @begun.last() == slot)
    or @route.has(slot)
    or (@proposal.has(slot) and not @awaits(slot.instrument))
}

// Neither the route nor the proposal starts until after this minute.
pub spec fn Card.starts_after(self, now: Int) -> Bool {
  (@route.is_empty() or @route[0].start > now)
    and (@proposal.is_empty() or @proposal[0].start > now)
}

pub fn Card.request_for(self, instrument: InstrumentId) -> Request {
  slots = @wanted().filter(slot => slot.instrument == instrument)
  Request { sample: @sample, revision: @revision, slots }
}

// Starts a new revision, which the instruments of these added or dropped slots have to hear of.
fn Card.revise(edit self, changed: [Slot]) {
  claim every instrument in old @unanswered { @unanswered.has(instrument) }
  claim every slot in changed { @unanswered.has(slot.instrument) }

  if changed.is_empty() { return }
  @revision += 1
  for slot in changed { @unanswered.push_unique(slot.instrument) }
}

// Starts to ask for slots. Any route that's already confirmed stands until they're all granted.
pub fn Card.propose(edit self, slots: [Slot]) {
  require @has_steps_to_begin() and @proposal.is_empty()
  require check_route(@steps, @begun.size, @ready(), slots)
  require check_starts(@holds, slots)

  // Asking for a slot doesn't make it count as granted.
  claim @proposal == slots and every slot in slots { @awaits(slot.instrument) }

  @revise(slots)
  @proposal = copy slots
  @awaited = slots.map(slot => slot.instrument)
  @proposed_in = @revision
}

pub fn Card.drop_proposal(edit self) { @revise(replace(edit @proposal, [])) }

// Gives the route back by choice, which only a stable sample can afford.
pub fn Card.withdraw(edit self) {
  proved require @is_stable()

  @revise(replace(edit @route, []))
}

// Gives up the route, as the instrument for its first slot was found broken.
pub fn Card.miss_slot(edit self) {
  require not @route.is_empty()

  @missed = proof_only(@route[0])
  @revise(replace(edit @route, []))
}

// Returns whether this was the last grant that the proposal needed, so that it's now the route.
pub fn Card.record_grant(edit self, instrument: InstrumentId, revision: Int) -> Bool {
  claim @route == if result { old @proposal } else { old @route }

  is_for_proposal = @is_proposed_in(revision)
  if is_for_proposal { @awaited.retain(other => other != instrument) }
  if revision == @revision { @unanswered.retain(other => other != instrument) }
  if not is_for_proposal or @proposal.any(slot => @awaits(slot.instrument)) { return false }

  @is_back_from_chemist = proof_only(false)
  replaced = replace(edit @route, replace(edit @proposal, []))
  @revise(replaced)
  true
}

// The confirmed slot that the sample is to be carried to now.
pub fn Card.slot_due(self, now: Minute) -> Slot? {
  slot = try @route.first()
  if @state == :resting and slot.start == now { slot } else { none }
}

// Records the step before it's done, so that it counts as begun whatever happens next.
pub fn Card.begin_step(edit self, now: Minute) {
  require @slot_due(now) is not none

  // The step takes its confirmed slot, and the rest of the way to a stable point is confirmed too.
  claim @begun == old @begun + [(old @route)[0]] and @route == (old @route)[1..]
  claim is_stable_after(@steps, @begun.size + @route.size)
  claim (old @route)[0].start == now and @state == :running
  claim not is_on_hold(@holds, now)

  @drop_proposal()  // It included this step.
  @begun.push(@route.remove(0))
  @state = :running
}

pub fn Card.end_step_if_due(edit self, now: Minute) {
  claim (@state != old @state) == (old @state == :running and now >= @ready())

  if @state != :running or now < @ready() { return }
  @state = if @begun.size == @steps.size { :finished } else { :resting }
}

// Nobody can tell how far the running step got, so neither repeating it nor going on is safe.
pub fn Card.interrupt(edit self, now: Minute) {
  require @running_slot() is some(slot) and slot.start < now < slot.end
  claim @state == :in_doubt and @interrupted_at == now

  @revise([@begun[@begun.size - 1]])
  @drop_proposal()
  @interrupted_at = now
  @state = :in_doubt
  @revise(replace(edit @route, []))
}

// Settles the step that's in doubt. It books nothing and moves no limit, so the sample may be
// overdue.
pub fn Card.follow_ruling(edit self, ruling: Ruling) {
  require @doubt() == ruling.doubt

  // Only a redo brings the step's turn again, and only that step's.
  claim @begun.size == (old @begun).size - if ruling.decision == :redo { 1 } else { 0 }
  claim @begun[..(old @begun).size - 1] == (old @begun)[..(old @begun).size - 1]
  claim @steps == old @steps and @route.is_empty() and @proposal.is_empty()
  claim match ruling.decision {
    :happened => @ready() == old @interrupted_at and @state is :resting | :finished
    :redo => @state == :resting
    :discard => @state == :discarded
  }

  @is_back_from_chemist = proof_only(true)
  match ruling.decision {
    :happened => {
      @begun[@begun.size - 1].end = @interrupted_at
      @state = if @begun.size == @steps.size { :finished } else { :resting }
    }
    :redo => {
      _ = @begun.pop()
      @state = :resting
    }
    :discard => @state = :discarded
  }
}

// Called once this minute's steps have begun, so a sample at its deadline has had its last chance.
pub fn Card.spoil_if_overdue(edit self, now: Minute) -> Bool {
  proved require if @route.first() is some(slot) { slot.start > now }
  claim result
    == (old @state == :resting
      and @begun.size < @steps.size
      and @steps[@begun.size].gap_before.max is some(max)
      and now - @ready() >= max)
  claim @state == if result { :spoiled } else { old @state }

  deadline = @deadline() else return false
  if @state != :resting or now < deadline { return false }
  @drop_proposal()
  @revise(replace(edit @route, []))
  @state = :spoiled
  true
}
