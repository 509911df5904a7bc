// The times when a chemist wants nothing new begun on a sample.
import ./recipe { Minute, Slot }

// No step may start from `from` up to but not including `until`. One that's running goes on.
pub data Hold { from: Minute, until: Minute } where from < until

pub spec fn is_on_hold(holds: [Hold], minute: Int) -> Bool {
  any hold in holds { hold.from <= minute < hold.until }
}

pub spec fn all_start_outside(holds: [Hold], slots: [Slot]) -> Bool {
  every slot in slots { not is_on_hold(holds, slot.start) }
}

// Tests slots that a planner proposes.
pub fn check_starts(holds: [Hold], slots: [Slot]) -> Bool {
  claim result == all_start_outside(holds, slots)

  slots.all(slot => holds.all(hold => slot.start < hold.from or hold.until <= slot.start))
}

// The same minutes in order, with holds that overlap or touch joined. A sample may have any number
// of holds, and they're searched on every beat.
pub fn merge(holds: [Hold]) -> List<Hold> {
  var merged = List<Hold>()
  for hold in holds.sorted_by(hold => hold.from) {
    if edit merged.last() is some(previous) and hold.from <= previous.until {
      previous.until = max(previous.until, hold.until)
    } else {
      merged.push(hold)
    }
  }

  merged
}

// The holds that cover any minute from `first` to `last`, inclusive.
pub fn during(merged: [Hold], first: Minute, last: Minute) -> [Hold] {
  unfinished = merged[merged.partition_point(hold => hold.until <= first)..]
  unfinished[..unfinished.partition_point(hold => hold.from <= last)]
}

// The first minute, from this one on, that no hold covers.
pub fn first_free(merged: [Hold], minute: Minute) -> Minute {
  claim result >= minute

  during(merged, minute, minute).first()?.until else minute
}
