// Checks a sample's journal against the lab file, and its card against the journal.
import /src/lab { Lab }
import /src/recipe { Slot, Step }
import /src/sample { Sample }
import ./facts { able_to, broken_at, first_working, instant, is_on_hold, works_throughout }

// The slots take the recipe from its start to a stable point, within every limit. Those that are
// done had their length checked when they were booked.
fn check_limits(lab: Lab, steps: [Step], done: [Slot], booked: [Slot]) {
  slots = done + booked
  expect slots.size == steps.size or steps[slots.size].gap_before.max is none
  for i, slot in slots {
    expect lab.instruments[Int(slot.instrument)].actions.has(steps[i].action)
    expect i < done.size or slot.end == slot.start + steps[i].minutes
    if i == 0 { continue }
    gap = slot.start - slots[i - 1].end
    expect steps[i].gap_before.min <= gap <= (steps[i].gap_before.max else gap)
  }
}

pub fn check_journal(lab: Lab, sample: Sample) {
  listed = lab.samples[Int(sample.card.sample)]
  steps = listed.steps
  var done = List<Slot>(), confirmed = List<Slot>(), is_in_doubt = false, is_spoiled = false
  var unused = lab.rulings.filter(ruling => ruling.doubt.sample == sample.card.sample)
  var ruled_at = 0, is_discarded = false
  for entry in sample.journal {
    expect entry.step == done.size and not is_spoiled and not is_discarded
    is_stable = done.size == steps.size or steps[done.size].gap_before.max is none
    match entry.event {
      :loaded(rack) => expect entry.at == listed.arrives and rack == able_to(lab, steps[0])[0]
      :booked(slots) | :rescued(slots) => {
        expect is_stable == (entry.event is :booked(_))
        expect listed.arrives <= entry.at <= slots[0].start
        check_limits(lab, steps, done, slots)
        expect not slots.any(slot => is_on_hold(lab, sample.card.sample, slot.start))
        confirmed = slots
      }
      :withdrawn => {
        expect is_stable and not confirmed.is_empty()
        confirmed = []
      }
      :missed_slot(slot) => {
        expect confirmed.first() == slot and entry.at == slot.start
        expect broken_at(lab, slot) == slot.start
        confirmed = []
      }
      :began(slot) => {
        expect not is_in_doubt and not is_on_hold(lab, sample.card.sample, entry.at)
        expect confirmed.first() == slot and entry.at == slot.start
        expect broken_at(lab, slot) != slot.start
        is_in_doubt = broken_at(lab, slot) is not none
        done.push(confirmed.remove(0))
      }
      :interrupted(broken) => {
        slot = done[done.size - 1]
        expect broken == slot.instrument and broken_at(lab, slot) == entry.at
        confirmed = []
      }
      :ruled(decision) => {
        expect is_in_doubt and confirmed.is_empty()
        breakdown = broken_at(lab, done[done.size - 1]) else panic("a doubt has a breakdown")
        line = unused.find_where(ruling => ruling.doubt.action == steps[done.size - 1].action)
        ruling = unused.remove(line else panic("a ruling has a line of its own"))
        expect decision == ruling.decision and entry.at == breakdown + ruling.after
        match decision {
          :happened => done[done.size - 1].end = breakdown
          :redo => _ = done.pop()
          :discard => is_discarded = true
        }

        is_in_doubt = false
        ruled_at = entry.at
      }
      :spoiled => {
        // So it missed a slot on a broken instrument, or was interrupted.
        expect confirmed.is_empty() and not is_in_doubt
        longest = steps[done.size].gap_before.max else panic("a stable sample doesn't spoil")
        expect entry.at == max(done[done.size - 1].end + longest, ruled_at)
        is_spoiled = true
      }
      :moved(from, to) => {
        expect not works_throughout(lab, from, instant(entry.at * 60))
        expect first_working(lab, entry.at) == to
      }
      :alarm(_, silent) => expect confirmed.any(slot => slot.instrument == silent)
      :on_hold(_) | :setback(_) => {}
    }
  }

  expect sample.journal.map(entry => entry.at).is_sorted() and sample.card.begun == done
  doubts = sample.journal.count(entry => entry.event is :interrupted(_))
  expect doubts
    == sample.journal.count(entry => entry.event is :ruled(_)) + if is_in_doubt { 1 } else { 0 }
  if is_in_doubt {
    expect unused.all(ruling => ruling.doubt.action != steps[done.size - 1].action)
  }

  expect (sample.card.state == :discarded) == is_discarded
  expect (sample.card.state == :in_doubt) == is_in_doubt
  expect (sample.card.state == :spoiled) == is_spoiled
  expect (sample.card.state == :finished)
    == (done.size == steps.size and not is_in_doubt and not is_discarded)
  if sample.card.state == :resting { check_limits(lab, steps, done, []) }
}

// They come straight after the loading, in the order written, and nowhere else.
pub fn check_holds_are_shown(lab: Lab, sample: Sample) {
  listed = lab.samples[Int(sample.card.sample)]
  expect sample.journal.count(entry => entry.event is :on_hold(_)) == listed.holds.size
  for i, hold in listed.holds {
    entry = sample.journal[1 + i]
    expect entry.at == listed.arrives and entry.event == :on_hold(hold)
  }
}
