// Runs random labs, and checks each run against the rules in NOTES.md and README.md. The checks are
// written from those rules, and call none of the code that enforces them.
import ./audit/demand { Demand }
import ./audit/departures { check_departures }
import ./audit/facts {
  able_to, broken_at, first_working, instant, is_on_hold, is_reachable, keeper_after, rest_of_chain,
  works_throughout,
}
import ./audit/hearings { Hearings }
import ./audit/labs {
  Shape, hold_at_rescue_lab, slow_network_lab, lone_sample_lab, long_slot_lab, random_lab,
  rescue_lab, rival_lab,
}
import ./audit/late_answers { LateAnswers }
import ./audit/printed { check_report }
import ./audit/reasons { Reasons }
import ./audit/releases { Releases }
import ./audit/requests { check_requests }
import ./audit/rescues { Rescues }
import ./audit/searches { soonest_finish }
import ./audit/wiretap { Wiretap }
import ./chemist { Decision, Doubt, Ruling }
import ./lab { Lab }
import ./recipe { InstrumentId, SampleId, Slot, Step }
import ./report
import ./sample { Event, Sample }
import ./simulation { Simulation }

fn audit_random_lab(seed: Int, shape: Shape) -> Simulation {
  audited_run(random_lab(seed, shape), seed)
}

fn audited_run(lab: Lab, seed: Int) -> Simulation {
  var run = Simulation.new(lab, seed), wiretap = Wiretap(), hearings = Hearings()
  var late_answers = LateAnswers()
  var demand = Demand(), reasons = Reasons(), releases = Releases(), rescues = Rescues()
  loop {
    now = run.now
    wiretap.listen(run)
    reasons.prepare(run, wiretap)
    run.advance()
    demand.record(run, now)
    check_promises(run)
    check_racks(run)
    reasons.check(run, wiretap, demand, now)
    if run.is_over { break }
    check_requests(run)
    releases.check(run, now)
    rescues.check(run, wiretap, demand, now)
    hearings.check(run, wiretap, now)
    late_answers.check(run, demand, now)
  }

  expect run.samples().map(sample => Int(sample.card.sample))
    == List.filled_by(lab.samples.size, id => id)
  for sample in run.samples() {
    check_journal(lab, sample)
    check_holds_are_shown(lab, sample)
  }

  check_no_shared_instrument(run)
  check_departures(run)
  check_report(run)
  run
}

// What a card calls confirmed really is in the instrument's calendar, and for no other sample.
fn check_promises(run: Simulation) {
  for sample in run.samples() {
    card = sample.card
    running = if card.state == :running { card.begun.last_items(1) } else { [] }
    for slot in card.route + running {
      overlapping = run.instruments[Int(slot.instrument)].calendar.bookings.filter(
        booking => booking.slot.start < slot.end and slot.start < booking.slot.end
      )
      expect overlapping.any(booking => booking.slot == slot)
      expect overlapping.all(booking => booking.sample == card.sample)
    }
  }
}

// A sample that may still go on is where its journal last put it.
fn check_racks(run: Simulation) {
  for keeper in run.instruments {
    for sample in keeper.rack {
      if sample.card.state is not :resting | :running { continue }
      expect keeper_after(run.lab, sample.journal) == keeper.id
    }
  }
}

fn steps_run(sample: Sample) -> List<Slot> {
  sample.journal.filter_map(entry => if entry.event is :began(slot) { slot } else { none })
}

// The slots take the recipe from its start to a stable point, within every limit. Those that are
// done had their length checked when they were booked.
fn check_limits(lab: Lab, steps: [Step], done: [Slot], booked: [Slot]) {
  slots = done + booked
  expect slots.size == steps.size or steps[slots.size].gap_before.max is none
  for i, slot in slots {
    expect lab.instruments[Int(slot.instrument)].actions.has(steps[i].action)
    expect i < done.size or slot.end == slot.start + steps[i].minutes
    if i == 0 { continue }
    gap = slot.start - slots[i - 1].end
    expect steps[i].gap_before.min <= gap <= (steps[i].gap_before.max else gap)
  }
}

fn check_journal(lab: Lab, sample: Sample) {
  listed = lab.samples[Int(sample.card.sample)]
  steps = listed.steps
  var done = List<Slot>(), confirmed = List<Slot>(), is_in_doubt = false, is_spoiled = false
  var unused = lab.rulings.filter(ruling => ruling.doubt.sample == sample.card.sample)
  var ruled_at = 0, is_discarded = false
  for entry in sample.journal {
    expect entry.step == done.size and not is_spoiled and not is_discarded
    is_stable = done.size == steps.size or steps[done.size].gap_before.max is none
    match entry.event {
      :loaded(rack) => expect entry.at == listed.arrives and rack == able_to(lab, steps[0])[0]
      :booked(slots) | :rescued(slots) => {
        expect is_stable == (entry.event is :booked(_))
        expect listed.arrives <= entry.at <= slots[0].start
        check_limits(lab, steps, done, slots)
        expect not slots.any(slot => is_on_hold(lab, sample.card.sample, slot.start))
        confirmed = slots
      }
      :withdrawn => {
        expect is_stable and not confirmed.is_empty()
        confirmed = []
      }
      :missed_slot(slot) => {
        expect confirmed.first() == slot and entry.at == slot.start
        expect broken_at(lab, slot) == slot.start
        confirmed = []
      }
      :began(slot) => {
        expect not is_in_doubt and not is_on_hold(lab, sample.card.sample, entry.at)
        expect confirmed.first() == slot and entry.at == slot.start
        expect broken_at(lab, slot) != slot.start
        is_in_doubt = broken_at(lab, slot) is not none
        done.push(confirmed.remove(0))
      }
      :interrupted(broken) => {
        slot = done[done.size - 1]
        expect broken == slot.instrument and broken_at(lab, slot) == entry.at
        confirmed = []
      }
      :ruled(decision) => {
        expect is_in_doubt and confirmed.is_empty()
        breakdown = broken_at(lab, done[done.size - 1]) else panic("a doubt has a breakdown")
        line = unused.find_where(ruling => ruling.doubt.action == steps[done.size - 1].action)
        ruling = unused.remove(line else panic("a ruling has a line of its own"))
        expect decision == ruling.decision and entry.at == breakdown + ruling.after
        match decision {
          :happened => done[done.size - 1].end = breakdown
          :redo => _ = done.pop()
          :discard => is_discarded = true
        }

        is_in_doubt = false
        ruled_at = entry.at
      }
      :spoiled => {
        // So it missed a slot on a broken instrument, or was interrupted.
        expect confirmed.is_empty() and not is_in_doubt
        longest = steps[done.size].gap_before.max else panic("a stable sample doesn't spoil")
        expect entry.at == max(done[done.size - 1].end + longest, ruled_at)
        is_spoiled = true
      }
      :moved(from, to) => {
        expect not works_throughout(lab, from, instant(entry.at * 60))
        expect first_working(lab, entry.at) == to
      }
      :alarm(_, silent) => expect confirmed.any(slot => slot.instrument == silent)
      :on_hold(_) | :setback(_) => {}
    }
  }

  expect sample.journal.map(entry => entry.at).is_sorted() and sample.card.begun == done
  doubts = sample.journal.count(entry => entry.event is :interrupted(_))
  expect doubts
    == sample.journal.count(entry => entry.event is :ruled(_)) + if is_in_doubt { 1 } else { 0 }
  if is_in_doubt {
    expect unused.all(ruling => ruling.doubt.action != steps[done.size - 1].action)
  }

  expect (sample.card.state == :discarded) == is_discarded
  expect (sample.card.state == :in_doubt) == is_in_doubt
  expect (sample.card.state == :spoiled) == is_spoiled
  expect (sample.card.state == :finished)
    == (done.size == steps.size and not is_in_doubt and not is_discarded)
  if sample.card.state == :resting { check_limits(lab, steps, done, []) }
}

// They come straight after the loading, in the order written, and nowhere else.
fn check_holds_are_shown(lab: Lab, sample: Sample) {
  listed = lab.samples[Int(sample.card.sample)]
  expect sample.journal.count(entry => entry.event is :on_hold(_)) == listed.holds.size
  for i, hold in listed.holds {
    entry = sample.journal[1 + i]
    expect entry.at == listed.arrives and entry.event == :on_hold(hold)
  }
}

fn check_no_shared_instrument(run: Simulation) {
  var in_use = Set<(InstrumentId, Int)>()
  for sample in run.samples() {
    for slot in steps_run(sample) {
      for minute in slot.start..(broken_at(run.lab, slot) else slot.end) {
        expect not in_use.has((slot.instrument, minute))
        in_use.add((slot.instrument, minute))
      }
    }
  }
}

// A sample is left waiting only if a step of its next chain has no instrument within reach.
fn check_waiting_is_forced(ended: Simulation) {
  for keeper in ended.instruments {
    for sample in keeper.rack {
      if sample.card.state != :resting { continue }
      expect rest_of_chain(sample.card.steps, sample.card.begun.size).any(step => {
        not able_to(ended.lab, step)
          .any(id => is_reachable(ended.lab, keeper.id, id, instant(ended.now)))
      })
    }
  }
}

test "with no breakdown, every sample finishes despite the network" (seed: u32) {
  set_time_limit(120s)
  ended = audit_random_lab(seed, Shape { breakdowns: 0 })
  expect ended.samples().all(sample => sample.card.state == :finished)
}

test "rivals for the same instruments all finish, however slow or regular the network is" (
  seed: u32,
) {
  set_time_limit(120s)
  ended = simulation.run(rival_lab(seed, [0, 1, 30, 300, 900, 3600]), seed)
  expect ended.samples().all(sample => sample.card.state == :finished)
}

test "with breakdowns, the rules hold and no sample is left waiting" (seed: u32) {
  set_time_limit(120s)
  expect audit_random_lab(seed, Shape {}).samples().all(sample => sample.card.state != :resting)
}

test "the same is true of a lab with one or two instruments" (seed: u32) {
  set_time_limit(120s)
  ended = audit_random_lab(seed, Shape { min_instruments: 1, max_instruments: 2, breakdowns: 3 })
  expect ended.samples().all(sample => sample.card.state != :resting)
}

test "when faults never end, a sample waits only for an instrument that's out of reach" (
  seed: u32,
) {
  set_time_limit(120s)
  shape = Shape { min_instruments: 1, breakdowns: 3, endless_percent: 50 }
  check_waiting_is_forced(audit_random_lab(seed, shape))
}

test "the same is true when a slot that's in its way lasts for days" (seed: u32) {
  set_time_limit(120s)
  for offset in 0..5 {
    check_waiting_is_forced(simulation.run(long_slot_lab(Int(seed) * 5 + offset), seed))
  }
}

test "if no message is lost, no rescue is missed and slots are given back without delay" (
  seed: u32,
) {
  set_time_limit(120s)
  ended = audit_random_lab(seed, Shape { max_loss: 0 })
  expect ended.samples().all(sample => sample.card.state != :resting)
  check_waiting_is_forced(audit_random_lab(seed, Shape {
    max_loss: 0,
    min_instruments: 2,
    breakdowns: 2,
    endless_percent: 50,
  }))
}

test "on a fast network, no rescue is missed even when there's only a minute or two for it" (
  seed: u32,
) {
  set_time_limit(120s)
  shape = Shape { min_instruments: 4, max_loss: 0, max_delays: [0, 2], max_slack: 3 }
  for offset in 0..5 { _ = audit_random_lab(Int(seed) * 5 + offset, shape) }
}

test "rescues that compete for the same spares never sit out their last chance to ask" (seed: u32) {
  set_time_limit(120s)
  for offset in 0..20 { _ = audited_run(rescue_lab(Int(seed) * 20 + offset), seed) }
}

test "a lost message never delays a rescue's next request" (seed: u32) {
  set_time_limit(120s)
  for loss in [10, 20, 35, 50, 65] {
    _ = audited_run(rescue_lab(Int(seed) * 100 + loss, loss), seed)
  }
}

test "a rescue never waits for a late answer while its own instrument is free" (seed: u32) {
  set_time_limit(120s)
  for offset in 0..10 {
    _ = audited_run(slow_network_lab(Int(seed) * 10 + offset), seed)
  }
}

test "a network that barely works spoils nothing" (seed: u32) {
  set_time_limit(120s)
  ended = audit_random_lab(seed, Shape { breakdowns: 0, min_loss: 60, max_loss: 85 })
  expect ended.samples().all(sample => sample.card.state is :finished | :resting)
}

test "a cut that never ends spoils nothing" (seed: u32) {
  set_time_limit(120s)
  ended = audit_random_lab(seed, Shape { min_instruments: 1, breakdowns: 0, endless_percent: 100 })
  expect ended.samples().all(sample => sample.card.state is :finished | :resting)
  check_waiting_is_forced(ended)
}

test "the random labs reach rescues, losses, doubts and refusals" {
  set_time_limit(120s)
  var rescues = 0, losses = 0, doubts = 0, refusals = 0
  for seed in 0..60 {
    ended = audit_random_lab(seed, Shape {})
    for sample in ended.samples() {
      rescues += sample.journal.count(entry => entry.event is :rescued(_))
      losses += sample.journal.count(entry => entry.event is :spoiled)
      doubts += sample.journal.count(entry => entry.event is :interrupted(_))
      refusals += sample.journal.count(entry => entry.event is :setback(:refused(_)))
    }
  }

  expect [rescues, losses, doubts, refusals].all(count => count >= 5)
}

test "the random labs print every kind of ending, mishap and reason" {
  set_time_limit(120s)
  var text = ""
  for seed in 0..150 {
    text.add(report.describe(audit_random_lab(seed, Shape {
      min_instruments: 1,
      endless_percent: 10,
    })))
  }

  phrases = [
    "LOST",
    "IN DOUBT",
    "WAITING",
    "RESCUED",
    "lost touch",
    "gave its slots back",
    "moved to",
    "missed",
    "is answering",
    "no free slot",
    "had promised",
    "didn't confirm",
    "went silent",
  ]
  expect phrases.filter(phrase => text.count(phrase) < 5) == []
}

test "with rulings, the rules hold and no sample is left waiting" (seed: u32) {
  set_time_limit(120s)
  shape = Shape { min_instruments: 1, breakdowns: 10, max_rulings: 3 }
  for max_loss in [0, 50] {
    ended = audit_random_lab(seed, Shape { ..shape, max_loss })
    expect ended.samples().all(sample => sample.card.state != :resting)
  }
}

test "with rulings and faults that never end, a sample waits only for what's out of reach" (
  seed: u32,
) {
  set_time_limit(120s)
  shape = Shape { min_instruments: 1, endless_percent: 30, max_rulings: 3 }
  check_waiting_is_forced(audit_random_lab(seed, shape))
}

test "the random labs reach every kind of ruling, and all that can follow one" {
  set_time_limit(120s)
  var sequels = List<(Decision, Event?)>()
  for seed in 0..400 {
    for sample in audit_random_lab(seed, Shape { breakdowns: 10, max_rulings: 3 }).samples() {
      for i, entry in sample.journal {
        if entry.event is :ruled(decision) {
          sequels.push((decision, sample.journal.get(i + 1)?.event))
        }
      }
    }
  }

  for decision in [Decision.happened, :redo] {
    next = sequels.filter(sequel => sequel.0 == decision).filter_map(sequel => sequel.1)
    expect next.count(event => event is :booked(_)) >= 3
    expect next.count(event => event is :rescued(_)) >= 3
    expect next.count(event => event is :spoiled) >= 3
  }

  expect sequels.has((:happened, none)) and sequels.has((:discard, none))
}

// Runs a lab with and without one more ruling, side by side, until the minute when that's given.
fn check_same_until(lab: Lab, seed: Int, ruling: Ruling, given_at: Int) {
  var without = Simulation.new(lab, seed)
  var added = Simulation.new(Lab { ..lab, rulings: lab.rulings + [ruling] }, seed)
  while without.now < given_at * 60 {
    without.advance()
    added.advance()
    expect added.samples().map(sample => sample.journal)
      == without.samples().map(sample => sample.journal)
    if without.is_over { return }
    expect not added.is_over and added.outbox == without.outbox
    expect added.network.sent == without.network.sent and added.network.lost == without.network.lost
  }
}

test "adding a ruling at the lab's end changes nothing before it's given" (
  seed: u32,
  decision: Decision,
  after: u8,
) {
  set_time_limit(120s)
  lab = random_lab(seed, Shape { breakdowns: 10, endless_percent: 10, max_rulings: 1 })
  ended = simulation.run(lab, seed)
  for sample in ended.samples() {
    card = sample.card
    if card.doubt() is some(doubt) {
      check_same_until(lab, seed, Ruling { doubt, decision, after }, card.interrupted_at + after)
    } else if Int(card.sample) == 0 {
      // This one is never given, so the whole run is the same.
      doubt = Doubt { sample: card.sample, action: card.steps[0].action }
      check_same_until(lab, seed, Ruling { doubt, decision, after }, ended.now / 60 + 1)
    }
  }
}

test "with holds and no breakdown, every sample finishes" (seed: u32) {
  set_time_limit(120s)
  ended = audit_random_lab(seed, Shape { min_instruments: 1, breakdowns: 0, max_holds: 6 })
  expect ended.samples().all(sample => sample.card.state == :finished)
}

test "with holds, breakdowns and rulings, the rules hold and no sample is left waiting" (
  seed: u32,
) {
  set_time_limit(120s)
  shape = Shape { min_instruments: 1, breakdowns: 10, max_rulings: 2, max_holds: 6 }
  for max_loss in [0, 50] {
    ended = audit_random_lab(seed, Shape { ..shape, max_loss })
    expect ended.samples().all(sample => sample.card.state != :resting)
  }
}

test "with holds and faults that never end, a sample waits only for what's out of reach" (
  seed: u32,
) {
  set_time_limit(120s)
  shape = Shape { min_instruments: 1, endless_percent: 30, max_rulings: 1, max_holds: 6 }
  check_waiting_is_forced(audit_random_lab(seed, shape))
}

test "rival rescues never sit out their last chance to ask before a hold" (seed: u32) {
  set_time_limit(120s)
  for offset in 0..10 {
    _ = audited_run(rescue_lab(Int(seed) * 10 + offset, max_holds: 3), seed)
  }
}

test "a sample on its own finishes as soon as its holds allow" (seed: u32) {
  set_time_limit(120s)
  for offset in 0..10 {
    lab = lone_sample_lab(Int(seed) * 10 + offset)
    card = simulation.run(lab, seed).samples()[0].card
    expect card.state == :finished and card.ready() == soonest_finish(lab)
  }
}

test "the random labs reach bookings, rescues, losses, moves and rulings during a hold" {
  set_time_limit(120s)
  var during_holds = List<Event>()
  shape = Shape { breakdowns: 10, max_rulings: 2, max_holds: 6 }
  for seed in 0..300 {
    lab = if seed < 200 { random_lab(seed, shape) } else { rescue_lab(seed, max_holds: 3) }
    ended = audited_run(lab, seed)
    for sample in ended.samples() {
      for entry in sample.journal {
        if is_on_hold(ended.lab, sample.card.sample, entry.at) { during_holds.push(entry.event) }
      }
    }
  }

  expect during_holds.count(event => event is :booked(_)) >= 3
  expect during_holds.count(event => event is :rescued(_)) >= 3
  expect during_holds.count(event => event is :spoiled) >= 3
  expect during_holds.count(event => event is :moved(_, _)) >= 3
  expect during_holds.count(event => event is :ruled(_)) >= 3
}

test "a rescue blames a hold only if it's what is in the way" (seed: u32) {
  set_time_limit(120s)
  for offset in 0..10 {
    _ = audited_run(hold_at_rescue_lab(Int(seed) * 10 + offset), seed)
  }
}

test "those labs reach both reasons for a rescue that has no room" {
  set_time_limit(120s)
  var text = ""
  for seed in 0..100 {
    text.add(report.describe(audited_run(hold_at_rescue_lab(seed), seed)))
  }

  expect text.count("a hold leaves no time") >= 5 and text.count("no free slot") >= 5
}
