import ./fixtures { mixer, new_sample, oven, slot }
import ./peers { Bulletin }
import ./recipe { SampleId }

// Peers that were all heard at `now`, and have promised these slots to some other sample.
fn heard(instruments: [InstrumentId], now: Second, taken: [Slot] = []) -> Peers {
  var peers = Peers.new(1)
  for id in instruments {
    own = taken.filter(slot => slot.instrument == id)
    bookings = own.map(slot => Booking { sample: SampleId(99), slot })
    peers.hear(id, Bulletin { sent: now, bookings: Frozen.of(bookings) })
  }

  peers
}

test "a proposal covers the chain, and leaves time to confirm it" {
  var rack = [new_sample(0)]
  propose_for_rack(edit rack, heard([mixer, oven], 600), 600)
  expect rack[0].card.proposal == [slot(mixer, 12, 17), slot(oven, 27, 47)]
}

test "a stable sample doesn't book until its start is near" {
  var rack = [new_sample(0)]
  taken = [slot(oven, 0, 100)]
  propose_for_rack(edit rack, heard([mixer, oven], 79 * 60, taken), 79 * 60)
  expect rack[0].card.proposal.is_empty()
  propose_for_rack(edit rack, heard([mixer, oven], 80 * 60, taken), 80 * 60)
  expect rack[0].card.proposal == [slot(mixer, 85, 90), slot(oven, 100, 120)]
}

test "samples on one rack take turns" {
  var rack = [new_sample(0), new_sample(1), new_sample(2)]
  for now in [600, 615] { propose_for_rack(edit rack, heard([mixer, oven], now), now) }
  expect rack.map(sample => sample.card.proposal.size) == [2, 0, 0]
}

test "nothing is proposed while a later step has no instrument, and that's noted once" {
  var rack = [new_sample(0)]
  for now in [600, 615] { propose_for_rack(edit rack, heard([mixer], now), now) }
  expect rack[0].card.proposal.is_empty()
  expect rack[0].journal.map(entry => entry.event) == [:setback(:no_instrument(1))]
}
