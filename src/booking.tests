import random
import ./calendar { Request }
import ./fixtures { mix_heat_mix, mixer, new_hold, new_sample, oven, slot, spare_oven }
import ./network { Delay }
import ./peers { Bulletin }
import ./recipe { Gap, SampleId }

// Peers that were all heard at `now`, and have promised these slots to some other sample.
fn heard(
  instruments: [InstrumentId],
  now: Second,
  taken: [Slot] = [],
  max_delay: Delay = 1,
) -> Peers {
  var peers = Peers.new(max_delay)
  for id in instruments {
    own = taken.filter(slot => slot.instrument == id)
    bookings = own.map(slot => Booking { sample: SampleId(99), slot })
    peers.hear(id, Bulletin { sent: now, bookings: Frozen.of(bookings) })
  }

  peers
}

// Makes one beat's proposals for a rack, with no plans kept from earlier beats.
fn tick(
  edit rack: [Sample],
  peers: Peers,
  now: Second,
  keeper: InstrumentId = mixer,
  calendar: Calendar = Calendar.new(),
) {
  var cache = PlanCache.new()
  propose_for_rack(edit rack, edit cache, keeper, calendar, peers, now)
}

test "a proposal covers the chain, and leaves time to confirm it" {
  var rack = [new_sample(0)]
  tick(edit rack, heard([mixer, oven], 600), 600)
  expect rack[0].card.proposal == [slot(mixer, 12, 17), slot(oven, 27, 47)]
}

test "a stable sample doesn't book until its start is near" {
  var rack = [new_sample(0)]
  taken = [slot(oven, 0, 100)]
  tick(edit rack, heard([mixer, oven], 79 * 60, taken), 79 * 60)
  expect rack[0].card.proposal.is_empty()
  tick(edit rack, heard([mixer, oven], 80 * 60, taken), 80 * 60)
  expect rack[0].card.proposal == [slot(mixer, 85, 90), slot(oven, 100, 120)]
}

test "samples on one rack take turns" {
  var rack = [new_sample(0), new_sample(1), new_sample(2)]
  for now in [600, 615] { tick(edit rack, heard([mixer, oven], now), now) }
  expect rack.map(sample => sample.card.proposal.size) == [2, 0, 0]
}

test "nothing is proposed while a later step has no instrument, and that's noted once" {
  var rack = [new_sample(0)]
  for now in [600, 615] { tick(edit rack, heard([mixer], now), now) }
  expect rack[0].card.proposal.is_empty()
  expect rack[0].journal.map(entry => entry.event) == [:setback(:no_instrument(1))]
}

test "a sample that's put off by its hold doesn't keep those behind it waiting" {
  // The second hold leaves the mixing free to start, but not the heating.
  var rack = [new_sample(0, [each(new_hold(0, 100), new_hold(14, 100))]), new_sample(1)]
  tick(edit rack, heard([mixer, oven], 600), 600)
  expect rack.map(sample => sample.card.proposal.first()?.start) == [none, 12]
}

test "a departure keeps clear of a hold at the farthest minute that its chain can reach" {
  // The mixing can start by minute 15, so the heating by 50.
  from = each(50, 51)
  var rack = [new_sample(0, [new_hold(16, 49), new_hold(from, 99)])]
  tick(edit rack, heard([mixer, oven], 600, [slot(oven, 0, 50)]), 600)
  expect rack[0].card.proposal.last()?.start == if from == 51 { 50 } else { none }
}

test "a sample on hold gives no reason for not booking until it's time to book" {
  var rack = [new_sample(0, [new_hold(0, 16)])]
  for now in [600, 660] { tick(edit rack, heard([mixer], now), now) }
  expect rack[0].journal.map(entry => (entry.at, entry.event))
    == [(11, :setback(:no_instrument(1)))]
}

// A sample whose mixing ended at this minute, and which has since missed its slot in the oven.
fn after_missed_slot(id: Int, mixed_at: Minute, holds: [Hold] = []) -> Sample {
  var sample = new_sample(id, holds)
  sample.card.propose([
    slot(mixer, mixed_at - 5, mixed_at),
    slot(oven, mixed_at + 10, mixed_at + 30),
  ])
  for granter in [mixer, oven] { sample.record_grant(0, granter, sample.card.revision) }
  sample.card.begin_step(mixed_at - 5)
  sample.card.end_step_if_due(mixed_at)
  sample.card.miss_slot()
  sample
}

test "news that's yet to come holds up a stable sample, but not a rescue, and adds no line" {
  var rack = [new_sample(0), after_missed_slot(1, 5)], peers = heard([mixer, spare_oven], 1200)
  peers.resume_listening(1200)
  tick(edit rack, peers, 1200)
  expect rack.map(sample => sample.card.proposal.size) == [0, 1] and rack[0].journal.is_empty()

  peers.hear(oven, Bulletin { sent: 1200, bookings: Frozen.of([]) })
  tick(edit rack, peers, 1215)
  expect rack[0].card.proposal.size == 2
}

test "a rescue takes the only free slot, even if it starts in the next minute" {
  var rack = [after_missed_slot(0, 5)]
  tick(edit rack, heard([mixer, spare_oven], 1200, [slot(spare_oven, 41, 99)]), 1200)
  expect rack[0].card.proposal == [slot(spare_oven, 21, 41)]
}

test "the rescue with the nearest deadline chooses first, and a stable sample last" {
  var rack = [new_sample(0), after_missed_slot(1, 10), after_missed_slot(2, 5)]
  tick(edit rack, heard([mixer, spare_oven], 1200), 1200)
  expect rack.map(sample => sample.card.proposal.last()?.start) == [none, none, 22]
}

test "however long its wait, a rescue asks on the last beat that can be answered by its limit" {
  // The limit is minute 35, which is second 2100.
  (max_delay, last_beat) =
    each((0, 2085), (7, 2085), (8, 2070), (15, 2070), (16, 2055), (300, 1500))
  var rack = [after_missed_slot(0, 5)], rng = random.new(1)
  rack[0].rescue_backoff.record_refusal(1200, round_trip: 1_000_000, edit rng)
  for now in 1200..=last_beat by 15 {
    expect rack[0].card.proposal.is_empty()
    tick(edit rack, heard([mixer, spare_oven], now, [], max_delay), now)
  }

  expect rack[0].card.proposal == [slot(spare_oven, 35, 55)]
}

test "a waiting rescue asks on the last beat before a hold that outlasts its limit" {
  var rack = [after_missed_slot(0, 5, [new_hold(26, 99)])], rng = random.new(1)
  rack[0].rescue_backoff.record_refusal(1200, round_trip: 1_000_000, edit rng)
  for now in 1200..25 * 60 by 15 {
    expect rack[0].card.proposal.is_empty()
    tick(edit rack, heard([mixer, spare_oven], now), now)
  }

  expect rack[0].card.proposal == [slot(spare_oven, 25, 45)]
}

test "a hold and a lack of slots are each given once as the reason, while each is true" {
  // But for the hold, the heating could start until minute 25.
  var rack = [after_missed_slot(0, 5, [new_hold(16, 99)])]
  for now in 1200..2100 by 15 {
    tick(edit rack, heard([mixer, spare_oven], now, [slot(spare_oven, 45, 99)]), now)
  }

  expect rack[0].journal[1..].map(entry => (entry.at, entry.event))
    == [(20, :setback(:blocked_by_hold(1))), (25, :setback(:no_slot(1)))]
}

test "a rescue prefers its own instrument only if a round trip would end after its slot starts" {
  // The limit is minute 35, which is 120 seconds away. Ties go to the oven.
  (max_delay, chosen) = each((60, oven), (61, spare_oven))
  var rack = [after_missed_slot(0, 5)]
  peers = heard([mixer, oven, spare_oven], 1980, [], max_delay)
  tick(edit rack, peers, 1980, keeper: spare_oven)
  expect rack[0].card.proposal == [slot(chosen, 35, 55)]
}

test "a late rescue goes by its own instrument's calendar, and asks another if that has no room" {
  is_busy = each(true, false)
  var rack = [after_missed_slot(0, 5)], calendar = Calendar.new()
  busy = slot(spare_oven, 30, 99)
  if is_busy {
    _ = calendar.reserve(Request { sample: SampleId(99), revision: 1, slots: [busy] })
  }

  peers = heard([mixer, oven, spare_oven], 2085, if is_busy { [] } else { [busy] }, max_delay: 60)
  tick(edit rack, peers, 2085, keeper: spare_oven, calendar: calendar)
  expect rack[0].card.proposal == [slot(if is_busy { oven } else { spare_oven }, 35, 55)]
}

test "a rescue that asked in time goes on waiting for its answer" {
  var rack = [after_missed_slot(0, 5)]
  for now in 1980..2100 by 15 {
    peers = heard([mixer, oven, spare_oven], now, [], max_delay: 60)
    tick(edit rack, peers, now, keeper: spare_oven)
  }

  expect rack[0].card.proposal == [slot(oven, 35, 55)]
}

test "an instrument that goes silent isn't blamed for not confirming, as it may have" {
  granter = each(mixer, oven)
  var sample = new_sample(0)
  sample.card.propose([slot(mixer, 12, 17), slot(oven, 27, 47)])
  sample.record_grant(0, granter, sample.card.revision)
  watch(edit sample, mixer, heard([mixer], 600), 600)
  expect sample.journal.map(entry => entry.event) == [:setback(:went_silent(oven))]
}

// Samples that mix and heat, each for its own time and with its own limits and holds.
fn random_rack(seed: Int) -> List<Sample> {
  var rng = random.new(seed)
  List.filled_by(8, id => {
    var steps = mix_heat_mix()
    steps[0].minutes = rng.between(1, 3)
    steps[1].minutes = rng.between(4, 9)
    steps[1].gap_before = Gap { min: rng.below(3), max: rng.between(2, 20) }
    holds = List.filled_by(rng.below(3), _ => {
      from = rng.below(70)
      new_hold(from, from + rng.between(1, 9))
    })

    Sample.new(Card.new(SampleId(id), steps, 0, holds))
  })
}

test "plans that are kept between beats change no proposal" (seed: u32) {
  var kept = random_rack(seed), fresh = random_rack(seed), cache = PlanCache.new()
  var rng = random.stream(seed, 1), taken = List<Slot>(), answering = List<InstrumentId>()
  for now in 600..3600 by 15 {
    // Other racks take time and give it back, and the spare comes and goes.
    if rng.below(4) == 0 {
      start = now / 60 + rng.below(15)
      taken.push(slot(InstrumentId(rng.below(3)), start, start + rng.between(1, 12)))
    }

    taken.retain(other => other.end > now / 60 and rng.below(100) > 0)
    if now % 300 == 0 {
      answering = [mixer, oven, spare_oven].first_items(rng.between(2, 3))
    }

    peers = heard(answering, now, taken)
    propose_for_rack(edit kept, edit cache, mixer, Calendar.new(), peers, now)
    tick(edit fresh, peers, now)
    expect kept.map(sample => sample.card.proposal) == fresh.map(sample => sample.card.proposal)

    for at in 0..kept.size {
      if kept[at].card.proposal.first()?.start != now / 60 + 1 { continue }
      kept[at].card.drop_proposal()
      fresh[at].card.drop_proposal()
    }
  }
}
