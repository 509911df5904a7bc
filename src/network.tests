import ./fixtures { mixer, oven }

// Sends each second's number in that second, for five minutes, and returns what arrives and when.
fn arrivals(conditions: Conditions, to: InstrumentId = oven) -> List<(Second, Int)> {
  var network = new<Int>(conditions, random.new(1)), arrived = List<(Second, Int)>()
  for now in 0..300 {
    network.send(now, Envelope { from: mixer, to, message: now })
  }

  while network.receive(9999) is some((at, envelope)) { arrived.push((at, envelope.message)) }
  arrived
}

test "a good network delivers each message once, in order" {
  expect arrivals(Conditions {}) == List.filled_by(300, sent => (sent + 1, sent))
}

test "nothing is received before it arrives" {
  var network = new<Int>(Conditions { min_delay: 5, max_delay: 5 }, random.new(1))
  network.send(0, Envelope { from: mixer, to: oven, message: 7 })
  expect network.receive(4) is none and network.receive(5) is some((5, _))
}

test "messages are lost and repeated about as often as asked" {
  expect 180 < arrivals(Conditions { loss: 30 }).size < 240
  expect 360 < arrivals(Conditions { repeats: 30 }).size < 420
}

test "delays cover their range, and reorder messages" {
  arrived = arrivals(Conditions { min_delay: 2, max_delay: 5 })
  expect Set.of(arrived.map(((at, sent)) => at - sent)) == Set.of([2, 3, 4, 5])
  expect not arrived.map(((_, sent)) => sent).is_sorted()
}

test "a cut stops what's sent to or from an instrument while it lasts" {
  cut = Outage { instrument: each(mixer, oven), from: 1, until: 4 }
  delivered = arrivals(Conditions { cuts: [cut] }).map(((_, sent)) => sent)
  first_lost = if cut.instrument == oven { 59 } else { 60 }  // It takes a second to get there.
  expect delivered == List.filled_by(first_lost, sent => sent) + List.filled_by(60, i => 240 + i)
}

test "an instrument hears nothing while it's cut off, and messages clear of the cut all arrive" (
  seed: u32,
) {
  var rng = random.new(seed)
  from = rng.below(6)
  cut = Outage { instrument: oven, from, until: from + rng.between(1, 3) }
  max_delay = Delay(rng.below(200))
  arrived = arrivals(Conditions { cuts: [cut], repeats: 50, min_delay: 0, max_delay })
  expect arrived.all(((at, _)) => not cut.covers(oven, at / 60))
  for sent in 0..300 {
    is_clear = (sent + max_delay) / 60 < from or (cut.until is some(until) and sent / 60 >= until)
    if is_clear { expect arrived.any(((_, message)) => message == sent) }
  }
}

test "an instrument always reaches itself" {
  expect arrivals(Conditions { loss: 100 }).is_empty()
  expect arrivals(Conditions { loss: 100 }, to: mixer).size == 300
}
