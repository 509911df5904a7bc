// What's true of a lab, whatever its instruments believe. It comes from the lab file, and the
// samples' cards and journals.
import /src/card { Card }
import /src/lab { Lab }
import /src/network { Outage, Second }
import /src/recipe { InstrumentId, Minute, SampleId, Slot, Step }
import /src/sample { Entry }

// README.md says that the instruments send their news this often.
pub const tick: Second = 15

// NOTES.md says that an instrument counts as silent after this long without news.
pub fn silence(lab: Lab) -> Second { 120 + lab.network.max_delay }

// The seconds from `first` to `last`, inclusive.
pub data Span { first: Second, last: Second }

pub fn instant(now: Second) -> Span { Span { first: now, last: now } }

fn has_outage(outages: [Outage], id: InstrumentId, span: Span) -> Bool {
  outages.any(outage => {
    has_ended = outage.until is some(until) and until * 60 <= span.first
    outage.instrument == id and outage.from * 60 <= span.last and not has_ended
  })
}

pub fn works_throughout(lab: Lab, id: InstrumentId, span: Span) -> Bool {
  not has_outage(lab.breakdowns, id, span)
}

// Both instruments work, and no cut comes between them.
pub fn is_reachable(lab: Lab, from: InstrumentId, to: InstrumentId, span: Span) -> Bool {
  [from, to].all(id => {
    works_throughout(lab, id, span) and (from == to or not has_outage(lab.network.cuts, id, span))
  })
}

// The first minute of the slot at which its instrument was broken.
pub fn broken_at(lab: Lab, slot: Slot) -> Int? {
  lab.breakdowns
    .filter(outage => outage.instrument == slot.instrument and outage.from < slot.end)
    .filter(outage => slot.start < (outage.until else slot.end))
    .map(outage => max(outage.from, slot.start))
    .min()
}

// A minute's steps begin once its messages have arrived, and before its requests go out.
pub fn is_answered_by(lab: Lab, asked: Second, minute: Minute) -> Bool {
  asked < minute * 60 and asked + 2 * lab.network.max_delay <= minute * 60
}

pub fn is_on_hold(lab: Lab, sample: SampleId, minute: Minute) -> Bool {
  lab.samples[Int(sample)].holds.any(hold => hold.from <= minute < hold.until)
}

pub fn all_instruments(lab: Lab) -> List<InstrumentId> {
  List.filled_by(lab.instruments.size, id => InstrumentId(id))
}

pub fn able_to(lab: Lab, step: Step) -> List<InstrumentId> {
  all_instruments(lab).filter(id => lab.instruments[Int(id)].actions.has(step.action))
}

// The steps from `first` up to the next stable point.
pub fn rest_of_chain(steps: [Step], first: Int) -> [Step] {
  later = steps[first + 1..]
  steps[first..first + 1 + (later.find_where(step => step.gap_before.max is none) else later.size)]
}

pub fn first_working(lab: Lab, now: Minute) -> InstrumentId? {
  all_instruments(lab).first_where(id => works_throughout(lab, id, instant(now * 60)))
}

// The instrument that has a sample, once this much of its journal has happened.
pub fn keeper_after(lab: Lab, journal: [Entry]) -> InstrumentId {
  for entry in reverse journal {
    if entry.event is :loaded(rack) | :moved(_, rack) { return rack }
    if entry.event is :began(slot) { return slot.instrument }
    if entry.event is :ruled(_) { return first_working(lab, entry.at) else InstrumentId(0) }
  }

  panic("a journal begins with its sample's loading")
}

// The slots that a sample is using, has confirmed or is asking for.
pub fn slots_in_use(card: Card) -> List<Slot> {
  match card.state {
    :resting => card.route + card.proposal
    :running => card.route + card.proposal + card.begun.last_items(1)
    :finished | :spoiled | :in_doubt | :discarded => []
  }
}
