// The time that one instrument has promised to samples. Only that instrument changes it.
import ./recipe { Minute, SampleId, Slot }

pub data Booking { sample: SampleId, slot: Slot }

// All the slots that a sample wants from one instrument. A request replaces the earlier revisions,
// so leaving a slot out gives it back, and it does no harm if a request is repeated or overtaken.
pub data Request { sample: SampleId, revision: Int, slots: List<Slot> }

pub type Verdict = granted | refused | outdated

pub type Calendar {
  pub readonly bookings: List<Booking> = [],
  // These outlive the bookings, so that a late request can't bring back what was given up.
  revisions: Map<SampleId, Int> = Map(),
}
  // No time is promised to two samples. One sample's old and new slots may overlap during a rescue.
  claim every a in @bookings {
    every b in @bookings {
      if a.sample != b.sample and a.slot.instrument == b.slot.instrument {
        a.slot.end <= b.slot.start or b.slot.end <= a.slot.start
      }
    }
  }

pub fn Calendar.new() -> Calendar { Calendar {} }

pub fn Calendar.has_booking(self, sample: SampleId, slot: Slot) -> Bool {
  @bookings.has(Booking { sample, slot })
}

// The latest revision of this sample's requests that has arrived.
pub fn Calendar.revision(self, sample: SampleId) -> Int { @revisions.get(sample) else 0 }

fn Calendar.is_free_for(self, sample: SampleId, slot: Slot) -> Bool {
  @bookings.all(booking => booking.sample == sample or not booking.slot.overlaps(slot))
}

// A request is refused only if another sample has some of the time.
pub spec fn Calendar.verdict_on(self, request: Request) -> Verdict {
  if request.revision < @revision(request.sample) { return :outdated }
  is_taken = any slot in request.slots {
    any booking in @bookings {
      booking.sample != request.sample and booking.slot.overlaps(slot)
    }
  }

  if is_taken { :refused } else { :granted }
}

// Grants all of a request's new slots or none of them. Either way, those it leaves out are freed.
pub fn Calendar.reserve(edit self, request: Request) -> Verdict {
  claim result == (old self).verdict_on(request)
  claim if result == :granted {
    every slot in request.slots { @has_booking(request.sample, slot) }
  }

  claim if result == :outdated { @bookings == old @bookings }
  claim if result == :refused {
    @bookings == (old @bookings).filter(
      booking => booking.sample != request.sample or request.slots.has(booking.slot)
    )
  }

  // The sample is left with no slot that it has given back.
  claim if result != :outdated {
    every booking in @bookings {
      if booking.sample == request.sample { request.slots.has(booking.slot) }
    }
  }

  // One sample's request never costs another sample its slot.
  claim every booking in old @bookings {
    if booking.sample != request.sample { @bookings.has(booking) }
  }

  sample = request.sample
  if request.revision < @revision(sample) { return :outdated }
  @revisions[sample] = request.revision
  if not request.slots.all(slot => @is_free_for(sample, slot)) {
    @bookings.retain(booking => booking.sample != sample or request.slots.has(booking.slot))
    return :refused
  }

  others = @bookings.filter(booking => booking.sample != sample)
  @bookings = others + request.slots.map(slot => Booking { sample, slot })
  :granted
}

pub fn Calendar.forget_past(edit self, now: Minute) {
  claim every booking in old @bookings {
    if booking.slot.end > now { @bookings.has(booking) }
  }

  claim every booking in @bookings { booking.slot.end > now }

  @bookings.retain(booking => booking.slot.end > now)
}
