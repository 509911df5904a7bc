import random
import ./fixtures { mix_heat_mix, mixer, new_hold, oven, slot, spare_oven }
import ./hold { merge }
import ./recipe { Gap, check_route }

const any_time = Window { first: 0, last: forever }

fn plan_mix_and_heat(instruments: [InstrumentId], taken: [Slot], start: Window = any_time) -> Plan {
  plan(mix_heat_mix()[..2], start, Availability { instruments, taken })
}

test "an empty lab gives the earliest slots and the shortest gap" {
  expect plan_mix_and_heat([mixer, oven, spare_oven], [])
    == :found([slot(mixer, 0, 5), slot(oven, 15, 35)])
}

test "the first step waits when the second couldn't follow it in time" {
  taken = [slot(oven, 0, 100), slot(mixer, 80, 200)]
  expect plan_mix_and_heat([mixer, oven], taken)
    == :found([slot(mixer, 75, 80), slot(oven, 100, 120)])
}

test "a plan that fails names the step that has no slot" {
  now = Window { first: 0, last: 0 }
  expect plan_mix_and_heat([oven], []) == :blocked(0)
  expect plan_mix_and_heat([mixer], []) == :blocked(1)
  expect plan_mix_and_heat([mixer, oven], [slot(oven, 0, 36)], now) == :blocked(1)
  expect plan_mix_and_heat([mixer, oven], [slot(oven, 0, 35)], now) is :found(_)
}

fn plan_around(holds: [Hold]) -> Plan {
  plan(mix_heat_mix()[..2], any_time, Availability { instruments: [mixer, oven], taken: [], holds })
}

test "a step may run into a hold, and start in the minute that it ends" {
  expect plan_around([new_hold(1, 15), new_hold(16, 99)])
    == :found([slot(mixer, 0, 5), slot(oven, 15, 35)])
}

test "a chain spans a hold if its gap can, and otherwise waits for the hold to end" {
  expect plan_around([new_hold(10, 44)]) == :found([slot(mixer, 9, 14), slot(oven, 44, 64)])
  expect plan_around([new_hold(10, 45)]) == :found([slot(mixer, 45, 50), slot(oven, 60, 80)])
}

fn is_open(availability: Availability, wanted: Slot) -> Bool {
  if availability.holds.any(hold => hold.from <= wanted.start < hold.until) { return false }
  availability.instruments.has(wanted.instrument) and availability.taken.all(other => {
    other.instrument != wanted.instrument or other.end <= wanted.start or wanted.end <= other.start
  })
}

// Tries every start on every instrument, and returns the soonest that the chain can end.
fn soonest_end(chain: [Step], first: Int, last: Int, availability: Availability) -> Int? {
  step = chain[0]
  var ends = List<Int>()
  for start in first..=last {
    end = start + step.minutes
    if not step.capable.any(id => is_open(availability, slot(id, start, end))) { continue }
    if chain.size == 1 { return end }
    gap = chain[1].gap_before
    max_gap = gap.max else panic("the chain has no stable point")
    if soonest_end(chain[1..], end + gap.min, end + max_gap, availability) is some(chain_end) {
      ends.push(chain_end)
    }
  }

  ends.min()
}

fn random_step(edit rng: random.Rng) -> Step {
  min = rng.below(4)
  Step {
    action: "any",
    minutes: 1 + rng.below(4),
    gap_before: Gap { min, max: min + rng.below(4) },
    capable: rng.sample([mixer, oven, spare_oven], 1 + rng.below(2)),
  }
}

fn random_slot(edit rng: random.Rng) -> Slot {
  start = rng.below(30)
  slot(InstrumentId(rng.below(3)), start, start + 1 + rng.below(8))
}

fn random_hold(edit rng: random.Rng) -> Hold {
  from = rng.below(30)
  new_hold(from, from + 1 + rng.below(4))
}

test "the planner agrees with a search of every start time" (seed: u64) {
  var rng = random.new(seed)
  max_holds = each(0, 6)
  for _ in 0..50 {
    holds = List.filled_by(rng.between(0, max_holds), _ => random_hold(edit rng))
    chain = List.filled_by(1 + rng.below(4), _ => random_step(edit rng))
    availability = Availability {
      instruments: rng.sample([mixer, oven, spare_oven], 2 + rng.below(2)),
      taken: List.filled_by(rng.below(12), _ => random_slot(edit rng)),
      holds,
    }

    gap = chain[0].gap_before
    start = Window { first: gap.min, last: gap.max else 0 }
    expected = soonest_end(chain, start.first, start.last, availability)
    merged = merge(holds)
    match plan(chain, start, Availability { ..availability, holds: merged }) {
      :blocked(_) => expect expected is none
      :found(slots) => {
        expect slots.last()?.end == expected and check_route(chain, 0, 0, slots)
        expect slots.all(chosen => is_open(availability, chosen))
      }
    }
  }
}
