// Checks a sample's journal against the lab file, and its card against the journal.
import /src/card { State }
import /src/chemist { Decision, Ruling }
import /src/lab { Lab, SampleSpec }
import /src/recipe { Minute, SampleId, Slot, Step }
import /src/sample { Entry, Sample }
import ./facts { able_to, broken_at, first_working, instant, is_on_hold, works_throughout }

// A sample is in doubt from the start of a step that the lab file says will be interrupted.
type Fate = going_on | in_doubt | spoiled | discarded

// How a sample has to stand, going by the lab file and its journal so far.
data Replay {
  lab: read Lab,
  id: SampleId,
  listed: read SampleSpec,
  unused: List<Ruling>,  // Those that are written for this sample, in order.
  fate: Fate = :going_on,
  done: List<Slot> = [],
  confirmed: List<Slot> = [],
  ruled_at: Minute = 0,
}

pub fn check_journal(lab: Lab, sample: Sample) {
  id = sample.card.sample
  unused = lab.rulings.filter(ruling => ruling.doubt.sample == id)
  var replay = Replay { lab, id, listed: lab.samples[Int(id)], unused }
  expect sample.journal.map(entry => entry.at).is_sorted()
  for entry in sample.journal { replay.follow(entry) }
  replay.check_outcome(sample)
}

fn Replay.next_step(self) -> read Step? { @listed.steps.get(@done.size) }
fn Replay.is_stable(self) -> Bool { @next_step()?.gap_before.max is none }
fn Replay.last_slot(self) -> Slot { @done[@done.size - 1] }
fn Replay.last_action(self) -> Str { @listed.steps[@done.size - 1].action }

fn Replay.follow(edit self, entry: Entry) {
  expect entry.step == @done.size and @fate is not :spoiled | :discarded
  match entry.event {
    :loaded(rack) =>
      expect entry.at == @listed.arrives and rack == able_to(@lab, @listed.steps[0])[0]
    :booked(slots) | :rescued(slots) => {
      expect @is_stable() == (entry.event is :booked(_))
      @confirm(entry.at, slots)
    }
    :withdrawn => {
      expect @is_stable() and not @confirmed.is_empty()
      @confirmed = []
    }
    :missed_slot(slot) => {
      expect @is_due(entry.at, slot) and broken_at(@lab, slot) == slot.start
      @confirmed = []
    }
    :began(slot) => @begin_step(entry.at, slot)
    :interrupted(broken) => {
      expect broken == @last_slot().instrument and broken_at(@lab, @last_slot()) == entry.at
      @confirmed = []
    }
    :ruled(decision) => @follow_ruling(entry.at, decision)
    :spoiled => @spoil(entry.at)
    :moved(from, to) => {
      expect not works_throughout(@lab, from, instant(entry.at * 60))
      expect first_working(@lab, entry.at) == to
    }
    :alarm(_, silent) => expect @confirmed.any(slot => slot.instrument == silent)
    :on_hold(_) | :setback(_) => {}
  }
}

fn Replay.confirm(edit self, now: Minute, slots: [Slot]) {
  expect @listed.arrives <= now <= slots[0].start
  check_limits(@lab, @listed.steps, @done, slots)
  expect not slots.any(slot => is_on_hold(@lab, @id, slot.start))
  @confirmed = slots
}

fn Replay.is_due(self, now: Minute, slot: Slot) -> Bool {
  @confirmed.first() == slot and now == slot.start
}

fn Replay.begin_step(edit self, now: Minute, slot: Slot) {
  expect @fate == :going_on and not is_on_hold(@lab, @id, now)
  expect @is_due(now, slot) and broken_at(@lab, slot) != slot.start
  if broken_at(@lab, slot) is not none { @fate = :in_doubt }
  @done.push(@confirmed.remove(0))
}

fn Replay.follow_ruling(edit self, now: Minute, decision: Decision) {
  expect @fate == :in_doubt and @confirmed.is_empty()
  breakdown = broken_at(@lab, @last_slot()) else panic("a doubt has a breakdown")
  line = @unused.find_where(ruling => ruling.doubt.action == @last_action())
  ruling = @unused.remove(line else panic("a ruling has a line of its own"))
  expect decision == ruling.decision and now == breakdown + ruling.after

  @ruled_at = now
  @fate = :going_on
  match decision {
    :happened => @done[@done.size - 1].end = breakdown
    :redo => _ = @done.pop()
    :discard => @fate = :discarded
  }
}

fn Replay.spoil(edit self, now: Minute) {
  // So it missed a slot on a broken instrument, or was interrupted.
  expect @confirmed.is_empty() and @fate == :going_on
  longest = @next_step()?.gap_before.max else panic("a stable sample doesn't spoil")
  expect now == max(@last_slot().end + longest, @ruled_at)
  @fate = :spoiled
}

// Called once the whole journal has been followed.
fn Replay.check_outcome(self, sample: Sample) {
  card = sample.card
  expect card.begun == @done
  expect card.state == match @fate {
    :going_on => if @next_step() is none { State.finished } else { :resting }
    :in_doubt => :in_doubt
    :spoiled => :spoiled
    :discarded => :discarded
  }

  doubts = sample.journal.count(entry => entry.event is :interrupted(_))
  rulings = sample.journal.count(entry => entry.event is :ruled(_))
  expect doubts == rulings + if @fate == :in_doubt { 1 } else { 0 }
  if @fate == :in_doubt {
    expect @unused.all(ruling => ruling.doubt.action != @last_action())
  }

  if card.state == :resting { check_limits(@lab, @listed.steps, @done, []) }
}

// The slots take the recipe from its start to a stable point, within every limit. Those that are
// done had their length checked when they were booked.
fn check_limits(lab: Lab, steps: [Step], done: [Slot], booked: [Slot]) {
  slots = done + booked
  expect slots.size == steps.size or steps[slots.size].gap_before.max is none
  for i, slot in slots {
    expect lab.instruments[Int(slot.instrument)].actions.has(steps[i].action)
    expect i < done.size or slot.end == slot.start + steps[i].minutes
    if i == 0 { continue }
    gap = slot.start - slots[i - 1].end
    expect steps[i].gap_before.min <= gap <= (steps[i].gap_before.max else gap)
  }
}

// They come straight after the loading, in the order written, and nowhere else.
pub fn check_holds_are_shown(lab: Lab, sample: Sample) {
  listed = lab.samples[Int(sample.card.sample)]
  expect sample.journal.count(entry => entry.event is :on_hold(_)) == listed.holds.size
  for i, hold in listed.holds {
    entry = sample.journal[1 + i]
    expect entry.at == listed.arrives and entry.event == :on_hold(hold)
  }
}
