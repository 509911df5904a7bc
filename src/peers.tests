import ./fixtures { oven, slot }
import ./recipe { SampleId }

fn bulletin(sent: Second, bookings: List<Booking> = []) -> Bulletin {
  Bulletin { sent, bookings: Frozen.of(bookings) }
}

test "a peer is silent two minutes after its bulletin should have come" {
  var peers = Peers.new(10)
  peers.hear(oven, bulletin(600))
  expect peers.answering(730) == [oven] and not peers.is_silent(oven, 730)
  expect peers.answering(731).is_empty() and peers.is_silent(oven, 731)
}

test "a peer that hasn't been heard yet is given the same time" {
  peers = Peers.new(10)
  expect not peers.is_answering(oven, 130) and not peers.is_silent(oven, 130)
  expect peers.is_silent(oven, 131)
}

test "an overtaken bulletin is ignored" {
  var peers = Peers.new(60)
  booking = Booking { sample: SampleId(0), slot: slot(oven, 5, 9) }
  peers.hear(oven, bulletin(30, [booking]))
  peers.hear(oven, bulletin(15))
  expect peers.bookings() == [booking]
}

test "a peer that was seen broken is silent until it sends something new" {
  var peers = Peers.new(60)
  peers.hear(oven, bulletin(30))
  peers.see_broken(oven, 60)
  peers.hear(oven, bulletin(45))
  expect peers.is_silent(oven, 70) and not peers.is_answering(oven, 70)
  peers.hear(oven, bulletin(120))
  expect peers.is_answering(oven, 130) and not peers.is_silent(oven, 130)
}

test "a peer is unheard until it answers or is silent" {
  var peers = Peers.new(10)
  expect peers.is_unheard(oven, 130) and not peers.is_unheard(oven, 131)
  if each(true, false) { peers.hear(oven, bulletin(15)) } else { peers.see_broken(oven, 0) }
  expect not peers.is_unheard(oven, 30)

  peers.resume_listening(600)
  expect peers.is_unheard(oven, 730) and not peers.is_unheard(oven, 731)
}
