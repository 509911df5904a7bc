import ./card { Card }
import ./fixtures { mix_heat_mix, mixer, new_sample, oven, slot, spare_oven }
import ./recipe { Gap }

// A mixer and an oven, whose messages a test delivers by hand.
type Pair { instruments: List<Instrument> }

// The recipe lists a spare oven too, which a sample would wait to hear of.
fn without_spare(id: InstrumentId, seed: Int) -> Instrument {
  var instrument = Instrument.new(id, 2, 1, random.new(seed))
  instrument.peers.see_broken(spare_oven, 0)
  instrument
}

fn Pair.new() -> Pair {
  ids = [mixer, oven]
  var pair = Pair { instruments: ids.map(id => without_spare(id, Int(id))) }
  pair.tick(0)
  pair
}

// Ticks both at once, and then delivers the messages that get through, and the replies to those.
fn Pair.tick_with(edit self, now: Second, gets_through: fn(Envelope<Message>) -> Bool) {
  var outbox: Outbox = []
  for edit instrument in @instruments { instrument.tick(now, edit outbox) }
  while not outbox.is_empty() {
    envelope = outbox.remove(0)
    if gets_through(envelope) {
      @instruments[Int(envelope.to)].receive(now, envelope, edit outbox)
    }
  }
}

fn Pair.tick(edit self, now: Second) { @tick_with(now, _ => true) }

fn is_not_oven_answer(envelope: Envelope<Message>) -> Bool {
  not (envelope.from == oven and envelope.message is :answer(_))
}

test "an instrument books a chain for a sample on its rack, and begins its own step" {
  var pair = Pair()
  pair.instruments[0].put_on_rack(new_sample(0))
  pair.tick(15)
  expect pair.instruments[0].rack[0].card.route == [slot(mixer, 2, 7), slot(oven, 17, 37)]
  expect pair.instruments[1].calendar.has_booking(SampleId(0), slot(oven, 17, 37))

  for sample in take pair.instruments[0].take_from_rack(_ => true) {
    pair.instruments[0].begin_step(2, sample)
  }

  expect pair.instruments[0].rack[0].card.state == :running
}

test "a request is repeated until its answer arrives" {
  var pair = Pair()
  pair.instruments[0].put_on_rack(new_sample(0))
  pair.tick_with(15, is_not_oven_answer)
  expect pair.instruments[0].rack[0].card.route.is_empty()
  pair.tick(30)
  expect pair.instruments[0].rack[0].card.route.size == 2
}

test "slots that weren't confirmed in time are never used, and are given back" {
  var pair = Pair()
  pair.instruments[0].put_on_rack(new_sample(0))
  for now in 15..120 by 15 { pair.tick_with(now, is_not_oven_answer) }
  expect pair.instruments[0].rack[0].card.slot_due(2) is none

  pair.instruments[0].expire(2)
  pair.tick(120)
  expect pair.instruments[0].rack[0].journal[0].event == :setback(:unconfirmed(oven))
  expect pair.instruments[1].calendar.bookings.map(booking => booking.slot) == [slot(oven, 19, 39)]
}

test "when two samples each win half of the same chain, one gets it in the end" {
  var pair = Pair()
  for id in 0..2 { pair.instruments[id].put_on_rack(new_sample(id)) }
  pair.tick_with(15, envelope => envelope.from == envelope.to)
  expect pair.instruments.all(instrument => instrument.calendar.bookings.size == 1)

  for now in 30..300 by 15 { pair.tick(now) }
  expect pair.instruments.count(instrument => instrument.rack[0].card.route.size == 2) == 1
  expect pair.instruments.all(instrument => instrument.calendar.bookings.size == 1)
}

test "a sample that's refused tries again within a round trip and two ticks" (seed: u32) {
  var pair = Pair(), outbox: Outbox = []
  pair.instruments[0] = without_spare(mixer, seed)
  pair.tick(15)
  pair.instruments[0].put_on_rack(new_sample(0))
  pair.tick_with(30, is_not_oven_answer)

  refusal = Answer { sample: SampleId(0), revision: 1, is_granted: false }
  pair.instruments[0].receive(
    30,
    Envelope { from: oven, to: mixer, message: :answer(refusal) },
    edit outbox,
  )
  expect pair.instruments[0].rack[0].card.proposal.is_empty()
  pair.tick(62)
  expect pair.instruments[0].rack[0].card.route.size == 2
}

test "when a sample misses its slot as its rescue runs out, the instrument that was late is named" {
  var steps = mix_heat_mix()
  steps[2].gap_before = Gap { max: 0 }
  steps[2].capable.push(spare_oven)
  var sample = Sample.new(Card.new(SampleId(0), steps, 0, [])), pair = Pair()
  sample.card.propose([slot(mixer, 0, 5), slot(oven, 15, 35), slot(mixer, 35, 40)])
  for granter in [mixer, oven] { sample.record_grant(0, granter, sample.card.revision) }
  sample.card.begin_step(0)
  sample.card.end_step_if_due(5)
  sample.card.propose([slot(oven, 15, 35), slot(spare_oven, 35, 40)])
  sample.record_grant(14, oven, sample.card.revision)

  pair.instruments[0].miss_slot(15, sample)
  pair.instruments[0].expire(15)
  expect pair.instruments[0].rack[0].journal.last()?.event == :setback(:unconfirmed(spare_oven))
}
