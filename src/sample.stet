// A sample: its card, and a journal of what happened to it. The journal decides nothing.
import ./backoff { Backoff }
import ./card { Card }
import ./chemist { Decision, Ruling }
import ./hold { Hold, merge }
import ./network { Second }
import ./recipe { InstrumentId, Minute, Slot }

// Why an attempt to book came to nothing. A Size is a step's position in the recipe.
pub type Setback =
  | no_instrument(Size)        // Every instrument that can do the step is silent.
  | no_slot(Size)              // None that answers is free within the step's limit.
  | blocked_by_hold(Size)      // One would be, but for the sample's holds.
  | refused(InstrumentId)      // Another sample got there first.
  | unconfirmed(InstrumentId)  // Its grant didn't arrive in time.
  | went_silent(InstrumentId)  // It may have granted its slots first.

pub type Event =
  | loaded(InstrumentId)
  | on_hold(Hold)  // Noted as it's loaded, whenever the hold begins.
  | booked(List<Slot>)
  | began(Slot)
  | alarm(keeper: InstrumentId, silent: InstrumentId)  // An instrument on its route went silent.
  | withdrawn  // Its route was given back before it left the stable point.
  | rescued(List<Slot>)
  | setback(Setback)
  | moved(from: InstrumentId, to: InstrumentId)  // The instrument whose rack it was on is broken.
  | missed_slot(Slot)                            // The slot came, and its instrument was broken.
  | interrupted(InstrumentId)
  | ruled(Decision)
  | spoiled

// `step` is the position of the step that was next to begin.
pub data Entry { at: Minute, step: Size, event: Event }

pub type Sample {
  pub card: Card,
  // For planning. The card checks each plan against its own.
  pub readonly merged_holds: List<Hold>,
  pub rescue_backoff: Backoff = backoff.for_rescue(),
  pub asking_since: Second = 0,  // When the instrument that has it first asked for its proposal.
  pub readonly journal: List<Entry> = [],
  noted: List<Event> = [],  // What `note_once` has written since the last booking.
}

pub fn Sample.new(take card: Card) -> Sample { Sample { merged_holds: merge(card.holds), card } }

pub fn Sample.note(edit self, now: Minute, take event: Event) {
  @journal.push(Entry { at: now, step: @card.begun.size, event })
}

// Notes something that's likely to be seen again at every attempt.
pub fn Sample.note_once(edit self, now: Minute, event: Event) {
  if @noted.has(event) { return }
  @noted.push(event)
  @note(now, event)
}

pub fn Sample.record_grant(edit self, now: Minute, instrument: InstrumentId, revision: Int) {
  if not @card.record_grant(instrument, revision) { return }
  @noted.clear()
  @note(now, if @card.is_stable() { :booked(@card.route) } else { :rescued(@card.route) })
}

pub fn Sample.give_up_proposal(edit self, now: Minute, setback: Setback) {
  @card.drop_proposal()
  @note_once(now, :setback(setback))
}

fn Sample.expire_proposal(edit self, now: Minute) {
  first = @card.proposal.first() else return
  if first.start > now { return }
  missing = @card.proposal.first_where(slot => @card.awaits(slot.instrument))
    else panic("a proposal becomes the route once it has every grant")
  @give_up_proposal(now, :unconfirmed(missing.instrument))
}

// The sample's slot has come, and its instrument is broken.
pub fn Sample.miss_slot(edit self, now: Minute) {
  @note(now, :missed_slot(@card.route[0]))
  @card.miss_slot()
}

pub fn Sample.follow_ruling(edit self, now: Minute, ruling: Ruling) {
  @note(now, :ruled(ruling.decision))
  @card.follow_ruling(ruling)
}

// Ends whatever has run out of time, once this minute's steps have begun.
pub fn Sample.expire(edit self, now: Minute) {
  proved require if @card.route.first() is some(slot) { slot.start > now }

  @expire_proposal(now)
  if @card.spoil_if_overdue(now) { @note(now, :spoiled) }
}
