// Finds slots for a chain of steps in the instruments' free time.
//
// Taking the first free slot for each step isn't enough, since a maximum gap can force an earlier
// step to wait. So a forward pass works out every time at which each step could start, and a
// backward pass picks from those. If there's a way to meet the limits, it's found.
import ./hold { Hold, during }
import ./recipe { InstrumentId, Minute, Slot, Step }

// The start times from `first` to `last`, inclusive.
pub data Window { first: Minute, last: Minute }

// Stands for no upper limit. It's far beyond any run, and leaves room to add a recipe's minutes.
pub const forever = 1 << 60

// The instruments that can be asked, the slots that other samples have on them, and this sample's
// holds, merged.
pub data Availability { instruments: List<InstrumentId>, taken: List<Slot>, holds: [Hold] = [] }

// `blocked` gives the position in the chain of the first step that has no slot.
pub type Plan = found(List<Slot>) | blocked(Size)

data Opening { instrument: InstrumentId, starts: Window }

// Returns the plan that ends soonest, among those whose first step starts in the window.
pub fn plan(chain: [Step], start: Window, availability: Availability) -> Plan {
  require not chain.is_empty()
  claim if result is :found(slots) { slots.size == chain.size and slots[0].start >= start.first }

  var openings = List<List<Opening>>()
  for i, step in chain {
    windows = if i == 0 { [start] } else { windows_after(openings[i - 1], chain[i - 1], step) }
    openings.push(openings_for(step, outside_holds(windows, availability.holds), availability))
    if openings[i].is_empty() { return :blocked(i) }
  }

  :found(pick_slots(chain, openings))
}

// The times at which `next` may start, if `step` starts in one of its openings.
fn windows_after(openings: [Opening], step: Step, next: Step) -> List<Window> {
  min_gap = next.gap_before.min
  max_gap = next.gap_before.max else panic("a chain has no stable point inside it")
  var windows = List<Window>()
  for opening in openings.sorted_by(opening => opening.starts.first) {
    first = opening.starts.first + step.minutes + min_gap
    last = opening.starts.last + step.minutes + max_gap
    if edit windows.last() is some(previous) and first <= previous.last + 1 {
      previous.last = max(previous.last, last)
    } else {
      windows.push(Window { first, last })
    }
  }

  windows
}

// What's left of the windows once the holds are cut out of them.
fn outside_holds(windows: [Window], holds: [Hold]) -> List<Window> {
  claim every part in result {
    any window in windows { window.first <= part.first }
  }

  var parts = List<Window>()
  for window in windows {
    var first = window.first
    for hold in during(holds, window.first, window.last) {
      if first < hold.from { parts.push(Window { first, last: hold.from - 1 }) }
      first = max(first, hold.until)
    }

    if first <= window.last { parts.push(Window { first, last: window.last }) }
  }

  parts
}

fn openings_for(step: Step, windows: [Window], availability: Availability) -> List<Opening> {
  claim every opening in result {
    any window in windows { window.first <= opening.starts.first <= opening.starts.last }
  }

  var openings = List<Opening>()
  for instrument in step.capable {
    if not availability.instruments.has(instrument) { continue }
    taken = availability.taken.filter(slot => slot.instrument == instrument)
    for free in free_starts(taken, step.minutes) {
      for window in windows {
        starts = Window { first: max(free.first, window.first), last: min(free.last, window.last) }
        if starts.first <= starts.last { openings.push(Opening { instrument, starts }) }
      }
    }
  }

  openings
}

// The times at which a step of this length could start and overlap none of the taken slots.
fn free_starts(taken: [Slot], minutes: Int) -> List<Window> {
  var windows = List<Window>(), first = 0
  for slot in taken.sorted_by(slot => slot.start) {
    last = slot.start - minutes
    if first <= last { windows.push(Window { first, last }) }
    first = max(first, slot.end)
  }

  windows.push(Window { first, last: forever })
  windows
}

// Starts the last step as early as it can, and each one before it as late as it can. That keeps the
// gaps short, which leaves the most time for a rescue.
fn pick_slots(chain: [Step], openings: [List<Opening>]) -> List<Slot> {
  claim result.size == chain.size
  claim any opening in openings[0] {
    result[0].start >= min(opening.starts.first, opening.starts.last)
  }

  soonest = openings[chain.size - 1].map(opening => opening.starts.first).min()
  var latest = soonest else panic("every step has an opening"), slots = List<Slot>()
  for i, step in reverse chain {
    invariant i == chain.size or any opening in openings[i] {
      slots.last() is some(slot) and slot.start >= min(opening.starts.first, opening.starts.last)
    }

    in_time = openings[i].filter(opening => opening.starts.first <= latest)
    best = in_time.min_by(opening => -min(opening.starts.last, latest))
      else panic("each opening follows from one of the step before")
    start = min(best.starts.last, latest)
    slots.push(Slot { instrument: best.instrument, start, end: start + step.minutes })
    if i > 0 { latest = start - step.gap_before.min - chain[i - 1].minutes }
  }

  slots.reversed()
}
