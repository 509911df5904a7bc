// The rules that every instrument follows. They all run the same ones, and none is in charge.
//
// An instrument has two jobs. It grants its own time to whoever asks first. And it negotiates for
// the samples on its rack, until they're carried to another instrument. It learns of the others
// only from messages, which may be lost, repeated or late.
import random
import ./backoff { Backoff }
import ./booking
import ./calendar { Calendar, Request }
import ./card { Card }
import ./chemist { Doubt }
import ./network { Delay, Envelope, Second }
import ./peers { Bulletin, Peers }
import ./plan_cache { PlanCache }
import ./recipe { InstrumentId, Minute, SampleId }
import ./sample { Sample }

pub data Answer { sample: SampleId, revision: Int, is_granted: Bool }
pub type Message = bulletin(Bulletin) | request(Request) | answer(Answer)
pub type Outbox = List<Envelope<Message>>

pub type Instrument {
  pub readonly id: InstrumentId,
  pub readonly calendar: Calendar,
  // The samples that are here, including the one being worked on, in order of arrival.
  pub readonly rack: List<Sample> = [],
  pub readonly is_working: Bool = true,
  lab_size: Size,
  peers: Peers,
  rng: random.Rng,
  plan_cache: PlanCache = PlanCache.new(),
  // The rack's stable samples share this, or the next in line would repeat the same collision.
  departure_backoff: Backoff = backoff.for_departures(),
}
  // A step runs only on the instrument that its slot names, and only while that one works.
  claim every sample in @rack {
    if sample.card.state == :running { @is_working and sample.card.begun.last()?.instrument == @id }
  }

  // It works on one sample at a time.
  claim @rack.count(sample => sample.card.state == :running) <= 1

  claim every method except [break_down, repair] { @is_working == old @is_working }
  claim every method except [tick, receive, answer_request] { identical(@calendar, old @calendar) }

// No sample here is counting on a slot that starts by this minute.
pub spec fn Instrument.starts_after(self, now: Int) -> Bool {
  every sample in @rack { sample.card.starts_after(now) }
}

// No step is still running that was due to end by this minute.
pub spec fn Instrument.has_ended_steps(self, now: Int) -> Bool {
  every sample in @rack { sample.card.state != :running or sample.card.ready() > now }
}

// No sample here is waiting to be carried off this minute.
pub spec fn Instrument.has_none_due(self, now: Minute) -> Bool {
  every sample in @rack {
    sample.card.state != :resting or sample.card.route.first()?.start != now
  }
}

pub fn Instrument.new(
  id: InstrumentId,
  lab_size: Size,
  max_delay: Delay,
  rng: random.Rng,
) -> Instrument {
  Instrument { id, calendar: Calendar.new(), lab_size, peers: Peers.new(max_delay), rng }
}

spec fn asks(outbox: [Envelope<Message>], card: Card, peer: InstrumentId) -> Bool {
  any sent in outbox {
    sent.to == peer and sent.message == :request(card.request_for(peer))
  }
}

// Called every `tick_seconds`.
pub fn Instrument.tick(edit self, now: Second, edit outbox: Outbox) {
  // It sends only its bulletins, and what its samples' cards ask of each instrument.
  claim (old outbox).is_prefix_of(outbox) and every sent in outbox[(old outbox).size..] {
    sent.from == @id and match sent.message {
      :bulletin(_) => true
      :request(request) => any sample in @rack { request == sample.card.request_for(sent.to) }
      :answer(_) => false
    }
  }

  // Whatever has been lost, each unanswered request goes out again, unless its peer is silent.
  claim if @is_working {
    every sample in @rack {
      every peer in sample.card.unanswered {
        @peers.is_silent(peer, now) or asks(outbox[(old outbox).size..], sample.card, peer)
      }
    }
  }

  claim every booking in old @calendar.bookings {
    if booking.slot.end > now / 60 { @calendar.bookings.has(booking) }
  }

  claim every sample: SampleId {
    @calendar.revision(sample) == (old @calendar).revision(sample)
  }

  claim if now >= 0 and (old self).starts_after(now / 60) { @starts_after(now / 60) }

  if not @is_working { return }
  @calendar.forget_past(now / 60)
  bulletin: Message = :bulletin(@bulletin(now))
  for peer in 0..@lab_size { outbox.push(@envelope(InstrumentId(peer), bulletin)) }

  @watch_routes(now)
  booking.propose_for_rack(
    edit @rack,
    edit @plan_cache,
    @id,
    @calendar,
    @peers,
    now,
    may_depart: @departure_backoff.is_over(now),
  )
  for at, sample in @rack {
    invariant every done in @rack[..at] {
      every peer in done.card.unanswered {
        @peers.is_silent(peer, now) or asks(outbox[(old outbox).size..], done.card, peer)
      }
    }

    spec before = outbox
    for i, peer in sample.card.unanswered {
      invariant before.is_prefix_of(outbox)
      invariant every done in sample.card.unanswered[..i] {
        @peers.is_silent(done, now) or asks(outbox[(old outbox).size..], sample.card, done)
      }

      if @peers.is_silent(peer, now) { continue }
      outbox.push(@envelope(peer, :request(sample.card.request_for(peer))))
    }
  }
}

fn Instrument.bulletin(self, now: Second) -> Bulletin {
  Bulletin { sent: now, bookings: Frozen.of(@calendar.bookings) }
}

fn Instrument.envelope(self, to: InstrumentId, take message: Message) -> Envelope<Message> {
  Envelope { from: @id, to, message }
}

// The answer gives the verdict of the calendar as it was, and a grant is now in that calendar.
pub spec fn Answer.is_true_to(self, request: Request, was: Calendar, now: Calendar) -> Bool {
  @sample == request.sample
    and @revision == request.revision
    and was.verdict_on(request) == (if @is_granted { :granted } else { :refused })
    and now.revision(@sample) == @revision
    and if @is_granted {
      every slot in request.slots { now.has_booking(@sample, slot) }
    }
}

pub fn Instrument.receive(
  edit self,
  now: Second,
  envelope: Envelope<Message>,
  edit outbox: Outbox,
) {
  proved require envelope.to == @id

  // Only a request changes the calendar, and only by being put to it.
  claim envelope.message is :request(_) or identical(@calendar, old @calendar)
  claim before Calendar.reserve(_, request) { envelope.message == :request(request) }

  // It replies to the sender, with the calendar's verdict on that very request.
  claim (old outbox).is_prefix_of(outbox) and every reply in outbox[(old outbox).size..] {
    reply.from == @id and reply.to == envelope.from and match reply.message {
      :bulletin(_) => true
      :request(_) => false
      :answer(answer) => envelope.message is :request(request)
        and answer.is_true_to(request, old @calendar, @calendar)
    }
  }

  claim if @is_working
      and envelope.message is :request(request)
      and (old @calendar).verdict_on(request) != :outdated {
    any reply in outbox[(old outbox).size..] { reply.message is :answer(_) }
  }

  // A grant is credited to the instrument that sent it, for the sample and revision that it names.
  claim before Card.record_grant(card, granter, revision) {
    granter == envelope.from
      and envelope.message == :answer(Answer { sample: card.sample, revision, is_granted: true })
  }

  claim every minute: Int {
    if (old self).starts_after(minute) { @starts_after(minute) }
  }

  if not @is_working { return }
  match envelope.message {
    :bulletin(bulletin) => @peers.hear(envelope.from, bulletin)
    :request(request) => @answer_request(now, envelope.from, request, edit outbox)
    :answer(answer) => @record_answer(now, envelope.from, answer)
  }
}

fn Instrument.answer_request(
  edit self,
  now: Second,
  from: InstrumentId,
  request: Request,
  edit outbox: Outbox,
) {
  is_granted = match @calendar.reserve(request) {
    :granted => true
    :refused => false
    :outdated => return
  }

  // A refusal means that the sender planned from an old copy of this calendar.
  if not is_granted { outbox.push(@envelope(from, :bulletin(@bulletin(now)))) }
  answer = Answer { sample: request.sample, revision: request.revision, is_granted }
  outbox.push(@envelope(from, :answer(answer)))
}

fn Instrument.record_answer(edit self, now: Second, from: InstrumentId, answer: Answer) {
  // If the sample has moved on, the instrument that has it now will ask again.
  edit sample = @rack.first_where(sample => sample.card.sample == answer.sample) else return
  was_asking = not sample.card.proposal.is_empty()
  if answer.is_granted {
    sample.record_grant(now / 60, from, answer.revision)
  } else if sample.card.is_proposed_in(answer.revision) {
    sample.give_up_proposal(now / 60, :refused(from))
  }

  // Only the answer that settles a proposal, one way or the other, changes the wait.
  if not was_asking or not sample.card.proposal.is_empty() { return }
  if answer.is_granted {
    sample.rescue_backoff.record_booking()
    if sample.card.is_stable() { @departure_backoff.record_booking() }
  } else if sample.card.is_stable() {
    @departure_backoff.record_refusal(now, @peers.round_trip(), edit @rng)
  } else {
    sample.rescue_backoff.record_rescue_refusal(from, now, @peers.round_trip(), edit @rng)
  }
}

pub fn Instrument.put_on_rack(edit self, take sample: Sample) {
  proved require sample.card.state != :running

  @rack.push(sample)
}

pub fn Instrument.take_from_rack(edit self, is_wanted: fn(Sample) -> Bool) -> List<Sample> {
  claim every sample in result {
    is_wanted(sample) and any was in old @rack { identical(sample, was) }
  }

  claim every sample in @rack {
    not is_wanted(sample) and any was in old @rack { identical(sample, was) }
  }

  var taken = List<Sample>()
  for at in reverse 0..@rack.size {
    invariant every sample in @rack {
      any was in old @rack { identical(sample, was) }
    }

    if is_wanted(@rack[at]) { taken.push(@rack.remove(at)) }
  }

  taken.reverse()
  taken
}

// Starts work on a sample that has been brought here for the slot on its card.
pub fn Instrument.begin_step(edit self, now: Minute, take sample: Sample) {
  require @is_working
  proved require sample.card.route.first()?.instrument == @id
  claim if (old self).starts_after(now - 1) and (old sample).card.starts_after(now - 1) {
    @starts_after(now - 1)
  }

  claim if (old self).has_ended_steps(now) { @has_ended_steps(now) }
  claim if (old self).has_none_due(now) { @has_none_due(now) }

  slot = sample.card.slot_due(now) else panic("a sample is brought only when its slot is due")
  if not @calendar.has_booking(sample.card.sample, slot) { panic("a confirmed slot is never lost") }
  if @rack.any(other => other.card.state == :running) { panic("two slots never overlap") }

  sample.note(now, :began(slot))
  sample.card.begin_step(now)
  @rack.push(sample)
}

// The robot finds an instrument broken, so each sample that's due there now misses its slot.
pub fn Instrument.miss_slots_on(edit self, now: Minute, broken: InstrumentId) {
  claim before Card.miss_slot(card) {
    card.route.first() is some(slot) and slot.instrument == broken and slot.start == now
  }

  claim if (old self).starts_after(now - 1) { @starts_after(now - 1) }
  claim if (old self).has_ended_steps(now) { @has_ended_steps(now) }

  due = @take_from_rack(sample => sample.card.slot_due(now)?.instrument == broken)
  for sample in take due { @miss_slot(now, sample) }
}

// The sample stays on this rack, and goes last on it.
fn Instrument.miss_slot(edit self, now: Minute, take sample: Sample) {
  proved require sample.card.state != :running
  claim if (old self).starts_after(now - 1) and (old sample).card.starts_after(now - 1) {
    @starts_after(now - 1)
  }

  claim if (old self).has_ended_steps(now) { @has_ended_steps(now) }

  @peers.see_broken(sample.card.route[0].instrument, now * 60)
  sample.miss_slot(now)
  @rack.push(sample)
}

// Takes charge of a sample from a broken instrument's rack. Its card says all that's needed.
pub fn Instrument.take_over(edit self, now: Minute, broken: InstrumentId, take sample: Sample) {
  proved require sample.card.state != :running
  claim if (old self).starts_after(now - 1) and (old sample).card.starts_after(now - 1) {
    @starts_after(now - 1)
  }

  claim if (old self).has_ended_steps(now) { @has_ended_steps(now) }

  @peers.see_broken(broken, now * 60)
  if sample.card.is_in_progress() { sample.note(now, :moved(broken, @id)) }
  sample.asking_since = now * 60  // Answers to the earlier requests go to the broken instrument.
  @rack.push(sample)
}

// Reacts to silence on the rack's routes. This can't wait for a tick if a sample is about to leave.
pub fn Instrument.watch_routes(edit self, now: Second) {
  claim every minute: Int {
    if (old self).starts_after(minute) { @starts_after(minute) }
  }

  claim every minute: Int {
    if (old self).has_ended_steps(minute) { @has_ended_steps(minute) }
  }

  if not @is_working { return }
  for edit sample in @rack { booking.watch(edit sample, @id, @peers, now) }
}

pub fn Instrument.end_step_if_due(edit self, now: Minute) {
  claim @has_ended_steps(now)

  for edit sample in @rack { sample.card.end_step_if_due(now) }
}

// Called each minute, once that minute's steps have begun.
pub fn Instrument.expire(edit self, now: Minute) {
  proved require @starts_after(now - 1) and @has_ended_steps(now) and @has_none_due(now)
  claim @starts_after(now)

  for edit sample in @rack { sample.expire(now) }
}

// The instrument stops, and sends no warning. It keeps its calendar, and honors it once repaired.
// Returns the step that this puts in doubt.
pub fn Instrument.break_down(edit self, now: Minute) -> Doubt? {
  // The sample that it was working on is put in doubt, and no other is.
  claim not @is_working and @rack.size == (old @rack).size and every i, was in old @rack {
    @rack[i].card.state == if was.card.state == :running { :in_doubt } else { was.card.state }
  }

  @is_working = false
  edit sample = @rack.first_where(sample => sample.card.state == :running) else return none
  sample.card.interrupt(now)
  sample.note(now, :interrupted(@id))
  sample.card.doubt()
}

pub fn Instrument.repair(edit self, now: Minute) {
  @is_working = true
  @peers.resume_listening(now * 60)
  @peers.hear(@id, @bulletin(now * 60))  // It may have been seen broken from its own rack.
}
