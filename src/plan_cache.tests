import ./fixtures { mixer, new_hold, new_sample, oven, slot, spare_oven }

const in_oven = Booking { sample: SampleId(9), slot: slot(oven, 0, 100) }
const in_mixer = Booking { sample: SampleId(9), slot: slot(mixer, 0, 10) }

// A cache with one plan, which was made at minute 0 to start from minute 2.
fn cache_with_plan(card: Card) -> PlanCache {
  var cache = PlanCache.new()
  cache.update([mixer, oven], [in_oven, in_mixer], 0)
  cache.put(card.sample, cache.need(card, 2, []), [slot(mixer, 85, 90), slot(oven, 100, 120)])
  cache
}

// When that plan is said to start, after this news.
fn start_after(instruments: [InstrumentId], bookings: [Booking], now: Minute) -> Minute? {
  card = new_sample(0).card
  var cache = cache_with_plan(card)
  cache.update(instruments, bookings, now)
  cache.start_for(card.sample, cache.need(card, now + 2, []))
}

test "a plan stands until some of its time is taken" {
  start = each(119, 120)
  rival = Booking { sample: SampleId(8), slot: slot(oven, start, 130) }
  expect start_after([mixer, oven], [in_oven, in_mixer, rival], 5)
    == if start == 120 { 85 } else { none }
}

test "a plan outlasts a slot that has ended, but not one that's given back" {
  expect start_after([mixer, oven], [in_oven], 10) == 85
  expect start_after([mixer, oven], [in_oven], 9) is none
}

test "a plan is dropped when the instruments that are answering change" {
  expect start_after([mixer, oven, spare_oven], [in_oven, in_mixer], 5) is none
  expect start_after([mixer], [in_oven, in_mixer], 5) is none
}

test "a plan doesn't serve an earlier start, one that it would miss, or other holds" {
  card = new_sample(0).card
  var cache = cache_with_plan(card)
  starts = [1, 2, 85, 86].map(first => cache.start_for(card.sample, cache.need(card, first, [])))
  expect starts == [none, 85, 85, none]
  expect cache.start_for(card.sample, cache.need(card, 2, [new_hold(50, 60)])) is none
}
