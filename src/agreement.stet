// Proves that a slot which a card calls confirmed really is in the instrument's calendar, however
// the network loses, repeats or reorders messages. The program doesn't use this module.
//
// It puts a real Card and a real Calendar together with every message ever sent between them. Each
// method is something that can happen next, and any message can be delivered at any time.
//
// The claims on Instrument.tick, Instrument.receive and the Network say that the real instruments
// send, answer and credit messages as these methods do.
import ./calendar { Calendar, Request }
import ./card { Card }
import ./chemist { Ruling }
import ./hold { Hold }
import ./recipe { InstrumentId, Minute, SampleId, Slot, Step }

pub type Agreement {
  card: Card,
  instrument: InstrumentId,
  calendar: Calendar,
  requests: List<Request> = [],
  grants: List<Int> = [],  // The revisions that the instrument has granted.
  now: Minute = 0,
}
  // The instrument keeps each of the sample's confirmed or running slots until it has ended.
  claim every slot: Slot {
    if slot.instrument == @instrument and @card.relies_on(slot) {
      @calendar.has_booking(@card.sample, slot) or slot.end <= @now
    }
  }

  // It keeps no other slot for the sample, unless the card knows that it has yet to be told.
  claim every booking in @calendar.bookings {
    if booking.sample == @card.sample and @is_up_to_date() { @may_keep(booking.slot) }
  }

  // The rest say why. No request that the instrument would still accept leaves such a slot out.
  claim every request in @requests {
    every slot: Slot {
      if slot.instrument == @instrument
          and @card.relies_on(slot)
          and request.revision >= @calendar.revision(@card.sample) {
        request.slots.has(slot)
      }
    }
  }

  // Nothing is ahead of the card.
  claim @calendar.revision(@card.sample) <= @card.revision
  claim every request in @requests {
    request.sample == @card.sample and request.revision <= @card.revision
  }
  claim every revision in @grants { revision <= @calendar.revision(@card.sample) }

  // A request or a grant of the current revision covers all that the card wants.
  claim every request in @requests {
    every slot: Slot {
      if slot.instrument == @instrument
          and @card.wants(slot)
          and request.revision == @card.revision {
        request.slots.has(slot)
      }
    }
  }

  claim every slot: Slot {
    if slot.instrument == @instrument and @card.wants(slot) and @grants.has(@card.revision) {
      @calendar.has_booking(@card.sample, slot) or slot.end <= @now
    }
  }

  // So does one of any revision since the proposal was made, as far as the proposal goes.
  claim every request in @requests {
    every slot in @card.proposal {
      if slot.instrument == @instrument and request.revision >= @card.proposed_in {
        request.slots.has(slot)
      }
    }
  }

  claim every revision in @grants {
    every slot in @card.proposal {
      if slot.instrument == @instrument and revision >= @card.proposed_in {
        @calendar.has_booking(@card.sample, slot) or slot.end <= @now
      }
    }
  }

  // Nor can a late request bring back a slot that was given up.
  claim every request in @requests {
    if request.revision == @card.revision
        or (@is_up_to_date() and request.revision >= @calendar.revision(@card.sample)) {
      every slot in request.slots { @may_keep(slot) }
    }
  }

// The instrument has granted the latest change to the sample's slots.
spec fn Agreement.is_up_to_date(self) -> Bool {
  not @card.unanswered.has(@instrument) or @grants.has(@card.revision)
}

spec fn Agreement.may_keep(self, slot: Slot) -> Bool {
  slot.instrument == @instrument and (@card.wants(slot) or slot.end <= @now)
}

// The instrument may already have other samples' bookings.
pub fn Agreement.new(
  sample: SampleId,
  steps: [Step],
  arrived: Minute,
  holds: [Hold],
  instrument: InstrumentId,
  take calendar: Calendar,
) -> Agreement {
  require calendar.revision(sample) == 0
  proved require every booking in calendar.bookings { booking.sample != sample }

  Agreement { card: Card.new(sample, copy steps, arrived, copy holds), instrument, calendar }
}

pub fn Agreement.send_request(edit self) { @requests.push(@card.request_for(@instrument)) }

pub fn Agreement.deliver_request(edit self, which: Size) {
  request = @requests.get(which) else return
  if @calendar.reserve(request) == :granted { @grants.push(request.revision) }
}

pub fn Agreement.deliver_grant(edit self, revision: Int) {
  if @grants.has(revision) { _ = @card.record_grant(@instrument, revision) }
}

pub fn Agreement.deliver_other_samples_request(edit self, request: Request) {
  if request.sample != @card.sample { _ = @calendar.reserve(request) }
}

pub fn Agreement.deliver_other_instruments_grant(edit self, other: InstrumentId, revision: Int) {
  if other != @instrument { _ = @card.record_grant(other, revision) }
}

pub fn Agreement.pass_time(edit self, now: Minute) {
  @now = max(@now, now)
  @calendar.forget_past(@now)
}

// The card's other methods, which its keeper may call for any reason.
pub fn Agreement.propose(edit self, slots: [Slot]) {
  // allow(slow-guard): this never runs.
  @card.propose(slots)
}

pub fn Agreement.drop_proposal(edit self) { @card.drop_proposal() }

pub fn Agreement.withdraw(edit self) {
  if @card.is_stable() { @card.withdraw() }
}

pub fn Agreement.miss_slot(edit self) { @card.miss_slot() }
pub fn Agreement.begin_step(edit self) { @card.begin_step(@now) }
pub fn Agreement.end_step_if_due(edit self) { @card.end_step_if_due(@now) }
pub fn Agreement.interrupt(edit self) { @card.interrupt(@now) }
pub fn Agreement.follow_ruling(edit self, ruling: Ruling) { @card.follow_ruling(ruling) }

pub fn Agreement.spoil_if_overdue(edit self) {
  if @card.route.is_empty() or @card.route[0].start > @now { _ = @card.spoil_if_overdue(@now) }
}
