// Recipes, and what it means for booked slots to meet a recipe's time limits.

pub type InstrumentId = distinct Int
pub type SampleId = distinct Int

// A time, counted from the start of the run. Slots begin and end on whole minutes.
pub type Minute = Int

// A number of minutes that a chemist gave. The bound, about two years, rules out overflow.
pub type Minutes = Int where 0 <= it <= 1_000_000

// The time from the end of one step to the start of the next. A gap with no maximum is a stable
// point.
pub data Gap { min: Minutes = 0, max: Minutes? = none }

pub data Step { action: Text, minutes: Minutes, gap_before: Gap, capable: List<InstrumentId> }
  where minutes > 0

// An instrument's time, from `start` up to but not including `end`.
pub data Slot { instrument: InstrumentId, start: Minute, end: Minute }

pub fn Slot.overlaps(self, other: Slot) -> Bool {
  @instrument == other.instrument and @start < other.end and other.start < @end
}

// Whether a sample can wait for as long as it likes once this many steps are done.
pub fn is_stable_after(steps: [Step], done: Size) -> Bool {
  done >= steps.size or steps[done].gap_before.max is none
}

// The steps from `first` through to the next stable point, which have to be booked together.
pub fn chain_from(steps: [Step], first: Size) -> [Step] {
  require first < steps.size

  var end = first + 1
  while not is_stable_after(steps, end) { end += 1 }
  steps[first..end]
}

// The most time there can be from the start of a chain's first step to the start of its last.
pub fn longest_lead(chain: [Step]) -> Minute {
  var lead = 0
  for i in 1..chain.size {
    max_gap = chain[i].gap_before.max else panic("a chain has no stable point inside it")
    lead += chain[i - 1].minutes + max_gap
  }

  lead
}

// The slot is on a capable instrument, and keeps the gap before it.
spec fn begins_in_time(step: Step, previous_end: Int, slot: Slot) -> Bool {
  step.capable.has(slot.instrument)
    and slot.start - previous_end >= step.gap_before.min
    and if step.gap_before.max is some(max) { slot.start - previous_end <= max }
}

// It's also as long as the step.
pub spec fn fits(step: Step, previous_end: Int, slot: Slot) -> Bool {
  begins_in_time(step, previous_end, slot) and slot.end - slot.start == step.minutes
}

// The slots fit the steps from `first` on, one each, for a sample whose last step ended at `ready`.
pub spec fn all_fit(steps: [Step], first: Int, ready: Int, slots: [Slot]) -> Bool {
  0 <= first and first + slots.size <= steps.size and every i in 0..slots.size {
    fits(steps[first + i], if i == 0 { ready } else { slots[i - 1].end }, slots[i])
  }
}

// Each slot began as one that fits its step, though a breakdown may have ended it early.
pub spec fn all_began_in_time(steps: [Step], arrived: Int, slots: [Slot]) -> Bool {
  slots.size <= steps.size and every i in 0..slots.size {
    begins_in_time(steps[i], if i == 0 { arrived } else { slots[i - 1].end }, slots[i])
      and 0 < slots[i].end - slots[i].start <= steps[i].minutes
  }
}

// The slots fit, and take the sample all the way to a stable point or the recipe's end.
pub spec fn is_route(steps: [Step], first: Int, ready: Int, slots: [Slot]) -> Bool {
  end = first + slots.size
  all_fit(steps, first, ready, slots) and (end == steps.size or steps[end].gap_before.max is none)
}

// Tests slots that a planner proposes.
pub fn check_route(steps: [Step], first: Size, ready: Minute, slots: [Slot]) -> Bool {
  claim result == is_route(steps, first, ready, slots)

  if first + slots.size > steps.size { return false }
  for i, slot in slots {
    previous_end = if i == 0 { ready } else { slots[i - 1].end }
    if not steps[first + i].allows(previous_end, slot) { return false }
  }

  is_stable_after(steps, first + slots.size)
}

fn Step.allows(self, previous_end: Minute, slot: Slot) -> Bool {
  gap = slot.start - previous_end
  if gap < @gap_before.min { return false }
  if @gap_before.max is some(max) and gap > max { return false }
  @capable.has(slot.instrument) and slot.end - slot.start == @minutes
}
