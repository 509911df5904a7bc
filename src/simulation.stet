// The world around the instruments: the clock, the network, a chemist, and a robot that carries
// samples where their cards say. It makes no bookings.
part ending

import random
import ./calendar { Calendar }
import ./card { Card }
import ./chemist { Chemist }
import ./hold { is_on_hold }
import ./instrument { Instrument, Message, Outbox }
import ./lab { Lab }
import ./network { Network, Second }
import ./peers { tick_seconds }
import ./recipe { InstrumentId, Minute, SampleId }
import ./sample { Sample }

pub type Simulation {
  pub readonly lab: Lab,
  pub readonly now: Second = 0,
  pub readonly instruments: List<Instrument>,
  pub readonly network: Network<Message>,
  pub readonly chemist: Chemist,
  pub readonly outbox: Outbox = [],  // What was sent on the latest tick, even if it was then lost.
  expected: List<SampleId>,          // The samples that have yet to arrive, last first.
  settled: List<Sample> = [],        // Those that need nothing more from any instrument.
  pub readonly is_over: Bool = false,
  next_review: Minute,        // A run that leaves a sample waiting can't end before this.
  last_stranded: Minute = 0,  // The latest minute at which a slot was stranded.
}
  claim every i, instrument in @instruments { Int(instrument.id) == i }

  claim @chemist.written == @lab.rulings

  // A sample stays on a rack until it has no slots, and none left to give back.
  claim every sample in @settled {
    sample.card.state is :finished | :spoiled | :in_doubt | :discarded
      and sample.card.unanswered.is_empty()
  }

  // No slot goes by unnoticed, so a sample that has a route can't spoil.
  claim @now >= 0 and @now % tick_seconds == 0
  claim every instrument in @instruments { instrument.starts_after((@now - 1).floor_div(60)) }

spec fn is_broken_at(lab: Lab, instrument: InstrumentId, now: Int) -> Bool {
  any outage in lab.breakdowns {
    outage.instrument == instrument
      and outage.from <= now
      and (if outage.until is some(until) { now < until })
  }
}

pub fn Simulation.new(take lab: Lab, seed: Int) -> Simulation {
  size = lab.instruments.size
  instruments = List.filled_by(size, id => {
    Instrument.new(InstrumentId(id), size, lab.network.max_delay, random.stream(seed, id + 1))
  })

  ids = List.filled_by(lab.samples.size, id => SampleId(id))
  expected = ids.sorted_by(id => lab.samples[Int(id)].arrives).reversed()
  links = network.new<Message>(lab.network, random.stream(seed, 0))
  Simulation {
    chemist: Chemist.new(lab.rulings),
    next_review: first_review(lab),
    lab,
    instruments,
    network: links,
    expected,
  }
}

pub fn run(take lab: Lab, seed: Int) -> Simulation {
  var simulation = Simulation.new(lab, seed)
  while not simulation.is_over { simulation.advance() }
  simulation
}

// Every sample that has arrived, in the order of the lab file.
pub fn Simulation.samples(self) -> List<read Sample> {
  var samples = List<read Sample>()
  for sample in @settled { samples.push(sample) }
  for instrument in @instruments {
    for sample in instrument.rack { samples.push(sample) }
  }

  samples.sort_by(sample => Int(sample.card.sample))
  samples
}

// Each instrument is broken if the lab file says that it is at this minute, and otherwise works.
spec fn Simulation.shows_breakdowns(self, now: Int) -> Bool {
  every instrument in @instruments {
    instrument.is_working == not is_broken_at(@lab, instrument.id, now)
  }
}

spec fn Simulation.has_ended_steps(self, now: Int) -> Bool {
  every instrument in @instruments { instrument.has_ended_steps(now) }
}

// Runs the lab for one tick.
pub fn Simulation.advance(edit self) {
  claim if old @now % 60 == 0 { @shows_breakdowns(old @now / 60) }

  // Only a message can book a slot or confirm one, and no slot is forgotten before it ends.
  claim never uses Calendar.reserve except [Instrument.receive]
  claim never uses Card.record_grant except [Instrument.receive]
  claim before Calendar.forget_past(_, minute) { minute == old @now / 60 }

  // Steps begin and end by the lab's clock.
  claim before Card.begin_step(_, minute) { minute * 60 == old @now }
  claim before Card.end_step_if_due(_, minute) { minute * 60 == old @now }
  claim before Card.interrupt(_, minute) { minute * 60 == old @now }

  // A card carries all of its sample's holds, and no step begins during one.
  claim before Card.new(id, _, _, holds) { holds == (old @lab).samples[Int(id)].holds }
  claim before Card.begin_step(card, _) { not is_on_hold(card.holds, old @now / 60) }

  // Only a ruling settles a step in doubt, and the run waits for any that's on its way.
  claim never uses Card.follow_ruling except [Simulation.give_rulings]
  claim if @is_over and not old @is_over { not @chemist.has_ruling_on_its_way() }

  // A sample misses a slot only if its instrument is broken when the slot comes.
  claim before Card.miss_slot(card) {
    card.route.first() is some(slot) and is_broken_at(old @lab, slot.instrument, slot.start)
  }

  @deliver_messages()
  if @now % 60 == 0 { @begin_minute(@now / 60) }
  if @is_over { return }

  @outbox.clear()
  for edit instrument in @instruments { instrument.tick(@now, edit @outbox) }
  for envelope in @outbox { @network.send(@now, envelope) }
  @now += tick_seconds
}

fn Simulation.deliver_messages(edit self) {
  while @network.receive(@now) is some((arrival, envelope)) {
    var replies: Outbox = []
    @instruments[Int(envelope.to)].receive(arrival, envelope, edit replies)
    for reply in take replies { @network.send(arrival, reply) }
  }
}

// The order matters. A step ends before the next one begins, so that a gap can be zero. A
// breakdown comes between the two, so it interrupts neither.
fn Simulation.begin_minute(edit self, now: Minute) {
  proved require @now == now * 60
  claim every instrument in @instruments { instrument.starts_after(now) }

  claim @shows_breakdowns(now)

  for edit instrument in @instruments { instrument.end_step_if_due(now) }
  @apply_breakdowns(now)
  @load_arrivals(now)
  @clear_broken_racks(now)
  @give_rulings(now)
  @carry_samples(now)
  for edit instrument in @instruments {
    instrument.expire(now)
    @settled.append(instrument.take_from_rack(sample => {
      not sample.card.is_in_progress() and sample.card.unanswered.is_empty()
    }))
  }

  @end_run_if_due(now)
}

fn Simulation.apply_breakdowns(edit self, now: Minute) {
  claim if (old self).has_ended_steps(now) { @has_ended_steps(now) }
  claim @shows_breakdowns(now)

  for edit instrument in @instruments {
    is_broken = @lab.breakdowns.any(outage => outage.covers(instrument.id, now))
    if is_broken and instrument.is_working {
      if instrument.break_down(now) is some(doubt) { @chemist.ask(now, doubt) }
    }

    if not is_broken and not instrument.is_working { instrument.repair(now) }
  }
}

// A broken instrument can't negotiate, so the robot moves its samples to the first one that works.
fn Simulation.clear_broken_racks(edit self, now: Minute) {
  claim if (old self).has_ended_steps(now) { @has_ended_steps(now) }

  working = @instruments.find_where(instrument => instrument.is_working) else return
  for broken in 0..@instruments.size {
    if @instruments[broken].is_working { continue }
    for sample in take @instruments[broken].take_from_rack(_ => true) {
      @instruments[working].take_over(now, InstrumentId(broken), sample)
    }
  }
}

// A new sample is put on the rack of the first instrument that can do its first step.
fn Simulation.load_arrivals(edit self, now: Minute) {
  claim if (old self).has_ended_steps(now) { @has_ended_steps(now) }

  while @expected.last() is some(id) and @lab.samples[Int(id)].arrives <= now {
    _ = @expected.pop()
    steps = @lab.samples[Int(id)].steps
    first = steps[0].capable[0]
    holds = @lab.samples[Int(id)].holds
    var sample = Sample.new(Card.new(id, steps, now, holds))
    sample.note(now, :loaded(first))
    for hold in holds { sample.note(now, :on_hold(hold)) }
    @instruments[Int(first)].put_on_rack(sample)
  }
}

// The chemist puts each sample back on the first instrument that works, or else on the first of
// all.
fn Simulation.give_rulings(edit self, now: Minute) {
  claim if (old self).has_ended_steps(now) { @has_ended_steps(now) }

  // Each ruling that a card follows is one that the chemist has just given, and it's followed once.
  claim before Card.follow_ruling(_, ruling) {
    last Chemist.give_ruling(_, _) returned some(ruling)
  }

  claim Card.follow_ruling.calls.size == @chemist.given.size - (old @chemist).given.size

  while @chemist.give_ruling(now) is some(ruling) {
    invariant if (old self).has_ended_steps(now) { @has_ended_steps(now) }

    var sample = @fetch(ruling.doubt.sample)
    sample.follow_ruling(now, ruling)
    keeper = @instruments.find_where(instrument => instrument.is_working) else 0
    @instruments[keeper].put_on_rack(sample)
  }
}

// A sample that was set aside is still on a rack if it has slots to give back.
fn Simulation.fetch(edit self, id: SampleId) -> Sample {
  claim every minute: Int {
    if (old self).has_ended_steps(minute) { @has_ended_steps(minute) }
  }

  for edit instrument in @instruments {
    var found = instrument.take_from_rack(sample => sample.card.sample == id)
    if found.pop() is some(sample) { return sample }
  }

  at = @settled.find_where(sample => sample.card.sample == id)
    else panic("a sample that has arrived is on a rack or settled")
  @settled.remove(at)
}

fn Simulation.carry_samples(edit self, now: Minute) {
  proved require @now == now * 60 and @shows_breakdowns(now) and @has_ended_steps(now)
  claim @has_ended_steps(now)
  claim every instrument in @instruments { instrument.has_none_due(now) }

  for keeper in 0..@instruments.size {
    invariant every done in 0..keeper { @instruments[done].has_none_due(now) }

    // The keeper has all of this minute's bad news before it lets any sample go.
    for target in 0..@instruments.size {
      invariant every done in 0..keeper { @instruments[done].has_none_due(now) }

      if @instruments[target].is_working { continue }
      @instruments[keeper].miss_slots_on(now, InstrumentId(target))
    }

    @instruments[keeper].watch_routes(@now)

    due = @instruments[keeper].take_from_rack(sample => sample.card.slot_due(now) is not none)
    for sample in take due {
      invariant every done in 0..=keeper { @instruments[done].has_none_due(now) }

      @instruments[Int(sample.card.route[0].instrument)].begin_step(now, sample)
    }
  }
}
