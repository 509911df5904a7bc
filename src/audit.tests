// Runs random labs, and holds each run to the rules in NOTES.md. The checks are written from those
// rules, and call none of the code that enforces them.
import random
import ./lab { Lab, parse }
import ./recipe { InstrumentId, Slot, Step }
import ./sample { Sample }
import ./simulation { Simulation }

// A small, crowded lab with tight limits. Every breakdown and cut in it comes to an end.
fn random_lab(edit rng: random.Rng, breakdowns: Int, max_loss: Int) -> Lab {
  var text = ""
  size = rng.between(3, 5)
  for id in 0..size { text.add("instrument i{id} can a{id % 3} a{rng.below(3)}\n") }
  for id in 0..2 {
    text.add("recipe r{id}\n")
    for step in 0..rng.between(1, 5) {
      low = rng.below(6)
      gap = if rng.below(4) == 0 {
        "stable at least {low}"
      } else {
        "wait {low} to {low + rng.below(15)}"
      }

      if step > 0 { text.add("{gap}\n") }
      text.add("step a{rng.below(3)} {rng.between(1, 6)}\n")
    }
  }

  for id in 0..rng.between(1, 8) {
    text.add("sample s{id} r{rng.below(2)} at {rng.below(20)}\n")
  }

  for fault in List.filled(breakdowns, "break") + List.filled(rng.below(3), "cut") {
    from = rng.below(50)
    text.add("{fault} i{rng.below(size)} at {from} until {from + rng.between(1, 40)}\n")
  }

  text.add("network loses {rng.between(0, max_loss)}%\nnetwork repeats {rng.below(50)}%\n")
  text.add("network delays 0 to {[2, 40, 200][rng.below(3)]} seconds\n")
  parse(text)
}

fn audited_run(lab: Lab, seed: Int) -> Simulation {
  var run = Simulation.new(lab, seed)
  while not run.is_over {
    run.advance()
    check_promises(run)
  }

  expect run.samples().map(sample => Int(sample.card.sample))
    == List.filled_by(lab.samples.size, id => id)
  for sample in run.samples() { check_journal(lab, sample) }
  check_no_shared_instrument(run)
  run
}

// What a card calls confirmed really is in the instrument's calendar, and for no other sample.
fn check_promises(run: Simulation) {
  for sample in run.samples() {
    card = sample.card
    running = if card.state == :running { card.begun.last_items(1) } else { [] }
    for slot in card.route + running {
      overlapping = run.instruments[Int(slot.instrument)].calendar.bookings.filter(
        held => held.slot.start < slot.end and slot.start < held.slot.end
      )
      expect overlapping.any(held => held.slot == slot)
      expect overlapping.all(held => held.sample == card.sample)
    }
  }
}

// The first minute of the slot at which its instrument was broken.
fn broken_at(lab: Lab, slot: Slot) -> Int? {
  lab.breakdowns
    .filter(outage => outage.instrument == slot.instrument and outage.from < slot.end)
    .filter(outage => slot.start < (outage.until else slot.end))
    .map(outage => max(outage.from, slot.start))
    .min()
}

fn steps_run(sample: Sample) -> List<Slot> {
  sample.journal.filter_map(entry => if entry.event is :began(slot) { slot } else { none })
}

// The slots take the recipe from its start to a stable point, within every limit.
fn check_limits(lab: Lab, steps: [Step], slots: [Slot]) {
  expect slots.size == steps.size or steps[slots.size].gap_before.max is none
  for i, slot in slots {
    expect lab.instruments[Int(slot.instrument)].actions.has(steps[i].action)
    expect slot.end == slot.start + steps[i].minutes
    if i == 0 { continue }
    gap = slot.start - slots[i - 1].end
    expect steps[i].gap_before.min <= gap <= (steps[i].gap_before.max else gap)
  }
}

fn check_journal(lab: Lab, sample: Sample) {
  steps = lab.samples[Int(sample.card.sample)].steps
  var done = List<Slot>(), confirmed = List<Slot>(), is_in_doubt = false, is_spoiled = false
  for entry in sample.journal {
    match entry.event {
      :booked(slots) | :rescued(slots) => {
        check_limits(lab, steps, done + slots)
        confirmed = slots
      }
      :withdrawn | :turned_away(_) => confirmed = []
      :began(slot) => {
        expect not is_in_doubt and not is_spoiled
        expect confirmed.first() == slot and entry.at == slot.start
        expect broken_at(lab, slot) != slot.start
        is_in_doubt = broken_at(lab, slot) is not none
        done.push(confirmed.remove(0))
      }
      :spoiled => {
        expect steps[done.size].gap_before.max == entry.at - done[done.size - 1].end
        is_spoiled = true
      }
      :loaded(_) | :alarm(_, _) | :setback(_) | :moved(_, _) | :interrupted => {}
    }
  }

  expect (sample.card.state == :in_doubt) == is_in_doubt
  expect (sample.card.state == :spoiled) == is_spoiled
  expect (sample.card.state == :finished) == (done.size == steps.size and not is_in_doubt)
  if sample.card.state == :resting { check_limits(lab, steps, done) }
}

fn check_no_shared_instrument(run: Simulation) {
  var in_use = Set<(InstrumentId, Int)>()
  for sample in run.samples() {
    for slot in steps_run(sample) {
      for minute in slot.start..(broken_at(run.lab, slot) else slot.end) {
        expect not in_use.has((slot.instrument, minute))
        in_use.add((slot.instrument, minute))
      }
    }
  }
}

test "with no breakdown, every sample finishes despite the network" (seed: u32) {
  set_time_limit(120s)
  var rng = random.new(seed)
  ended = audited_run(random_lab(edit rng, 0, 50), seed)
  expect ended.samples().all(sample => sample.card.state == :finished)
}

test "with breakdowns, the rules hold and no sample is left waiting" (seed: u32) {
  set_time_limit(120s)
  var rng = random.new(seed)
  ended = audited_run(random_lab(edit rng, 6, 50), seed)
  expect ended.samples().all(sample => sample.card.state != :resting)
}

test "a network that barely works spoils nothing" (seed: u32) {
  set_time_limit(120s)
  var rng = random.new(seed), lab = random_lab(edit rng, 0, 0)
  lab.network.loss = rng.between(60, 85)
  expect audited_run(lab, seed).samples().all(sample => sample.card.state is :finished | :resting)
}

test "the random labs reach rescues, losses, doubts and refusals" {
  set_time_limit(120s)
  var rng = random.new(1), rescues = 0, losses = 0, doubts = 0, refusals = 0
  for seed in 0..60 {
    ended = audited_run(random_lab(edit rng, 6, 50), seed)
    for sample in ended.samples() {
      rescues += sample.journal.count(entry => entry.event is :rescued(_))
      losses += sample.journal.count(entry => entry.event is :spoiled)
      doubts += sample.journal.count(entry => entry.event is :interrupted)
      refusals += sample.journal.count(entry => entry.event is :setback(:refused(_)))
    }
  }

  expect [rescues, losses, doubts, refusals].all(count => count >= 5)
}
