// Slow searches of every start time, which share nothing with the planner.
import /src/card { Card }
import /src/hold { Hold }
import /src/lab { Lab }
import /src/recipe { Minute, SampleId, Slot, Step }
import ./facts { able_to, is_on_hold, rest_of_chain }

// Tries every start on every instrument, for the steps that follow one which ended at `ready`.
pub fn has_room(
  lab: Lab,
  holds: [Hold],
  chain: [Step],
  ready: Minute,
  is_open: fn(Slot) -> Bool,
) -> Bool {
  var ends: List<Minute> = [ready]
  for step in chain {
    longest = step.gap_before.max else panic("the chain is under way")
    var starts = Set<Minute>()
    for end in ends {
      for gap in step.gap_before.min..=longest { starts.add(end + gap) }
    }

    able = able_to(lab, step)
    ends = starts.keys()
      .filter(start => not holds.any(hold => hold.from <= start < hold.until))
      .filter(start => able.any(instrument => is_open(Slot {
        instrument,
        start,
        end: start + step.minutes,
      })))
      .map(start => start + step.minutes)
  }

  not ends.is_empty()
}

// Whether there's room for the rest of the chain that this sample is in, outside its holds.
pub fn has_room_for_rest(lab: Lab, card: Card, is_open: fn(Slot) -> Bool) -> Bool {
  chain = rest_of_chain(card.steps, card.begun.size)
  holds = lab.samples[Int(card.sample)].holds
  has_room(lab, holds, chain, card.begun[card.begun.size - 1].end, is_open)
}

// Tries every start for every step of a lab's only sample. It takes two minutes to book a chain,
// from the start of the run or of the step before.
pub fn soonest_finish(lab: Lab) -> Int {
  var ends: List<Int> = [0], last_length = 0
  for step in lab.samples[0].steps {
    gap = step.gap_before
    soonest = ends[0] + max(gap.min, 2 - last_length)
    ends = List
      .filled_by(250, start => start)
      .filter(start => not is_on_hold(lab, SampleId(0), start))
      .filter(start => match gap.max {
        some(longest) => ends.any(end => gap.min <= start - end <= longest)
        none => start >= soonest
      })
      .map(start => start + step.minutes)
    last_length = step.minutes
  }

  ends[0]
}
