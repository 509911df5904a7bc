// The times when a chemist wants nothing new begun on a sample.
import ./recipe { Minute }

// No step may start from `from` up to but not including `until`. One that's running goes on.
pub data Hold { from: Minute, until: Minute } where from < until

// The same minutes in order, with holds that overlap or touch joined. A sample may have any number
// of holds, and they're searched on every beat.
pub fn merge(holds: [Hold]) -> List<Hold> {
  var merged = List<Hold>()
  for hold in holds.sorted_by(hold => hold.from) {
    if edit merged.last() is some(previous) and hold.from <= previous.until {
      previous.until = max(previous.until, hold.until)
    } else {
      merged.push(hold)
    }
  }

  merged
}

// The holds that cover any minute from `first` to `last`, inclusive.
pub fn during(merged: [Hold], first: Minute, last: Minute) -> [Hold] {
  unfinished = merged[merged.partition_point(hold => hold.until <= first)..]
  unfinished[..unfinished.partition_point(hold => hold.from <= last)]
}

// The first minute, from this one on, that no hold covers.
pub fn first_free(merged: [Hold], minute: Minute) -> Minute {
  claim result >= minute

  during(merged, minute, minute).first()?.until else minute
}
