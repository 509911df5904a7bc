// Runs random labs, and checks each run against the rules in NOTES.md and README.md. The checks are
// in src/audit/. They're written from those rules, and call none of the code that enforces them.
import ./audit/added_ruling { check_same_until }
import ./audit/facts { is_on_hold }
import ./audit/labs {
  Shape, hold_at_rescue_lab, lone_sample_lab, long_slot_lab, random_lab, rescue_lab, rival_lab,
  slow_network_lab,
}
import ./audit/racks { check_waiting_is_forced }
import ./audit/runner { audited_run }
import ./audit/searches { soonest_finish }
import ./chemist { Decision, Doubt, Ruling }
import ./report
import ./sample { Event }
import ./simulation { Simulation }

fn audit_random_lab(seed: Int, shape: Shape) -> Simulation {
  audited_run(random_lab(seed, shape), seed)
}

test "with no breakdown, every sample finishes despite the network" (seed: u32) {
  set_time_limit(120s)
  ended = audit_random_lab(seed, Shape { breakdowns: 0 })
  expect ended.samples().all(sample => sample.card.state == :finished)
}

test "rivals for the same instruments all finish, however slow or regular the network is" (
  seed: u32,
) {
  set_time_limit(120s)
  ended = simulation.run(rival_lab(seed, [0, 1, 30, 300, 900, 3600]), seed)
  expect ended.samples().all(sample => sample.card.state == :finished)
}

test "with breakdowns, the rules hold and no sample is left waiting" (seed: u32) {
  set_time_limit(120s)
  expect audit_random_lab(seed, Shape {}).samples().all(sample => sample.card.state != :resting)
}

test "with breakdowns and only one or two instruments, no sample is left waiting" (seed: u32) {
  set_time_limit(120s)
  ended = audit_random_lab(seed, Shape { min_instruments: 1, max_instruments: 2, breakdowns: 3 })
  expect ended.samples().all(sample => sample.card.state != :resting)
}

test "when faults never end, a sample waits only for an instrument that's out of reach" (
  seed: u32,
) {
  set_time_limit(120s)
  shape = Shape { min_instruments: 1, breakdowns: 3, endless_percent: 50 }
  check_waiting_is_forced(audit_random_lab(seed, shape))
}

test "a sample outwaits a slot that lasts for days, unless an instrument is out of reach" (
  seed: u32,
) {
  set_time_limit(120s)
  for offset in 0..5 {
    check_waiting_is_forced(simulation.run(long_slot_lab(Int(seed) * 5 + offset), seed))
  }
}

test "if no message is lost, no rescue is missed and slots are given back without delay" (
  seed: u32,
) {
  set_time_limit(120s)
  ended = audit_random_lab(seed, Shape { max_loss: 0 })
  expect ended.samples().all(sample => sample.card.state != :resting)
  check_waiting_is_forced(audit_random_lab(seed, Shape {
    max_loss: 0,
    min_instruments: 2,
    breakdowns: 2,
    endless_percent: 50,
  }))
}

test "on a fast network, no rescue is missed even when there's only a minute or two for it" (
  seed: u32,
) {
  set_time_limit(120s)
  shape = Shape { min_instruments: 4, max_loss: 0, max_delays: [0, 2], max_slack: 3 }
  for offset in 0..5 { _ = audit_random_lab(Int(seed) * 5 + offset, shape) }
}

test "rescues that compete for the same spares never sit out their last chance to ask" (seed: u32) {
  set_time_limit(120s)
  for offset in 0..20 { _ = audited_run(rescue_lab(Int(seed) * 20 + offset), seed) }
}

test "a lost message never delays a rescue's next request" (seed: u32) {
  set_time_limit(120s)
  for loss in [10, 20, 35, 50, 65] {
    _ = audited_run(rescue_lab(Int(seed) * 100 + loss, loss), seed)
  }
}

test "a rescue never waits for a late answer while its own instrument is free" (seed: u32) {
  set_time_limit(120s)
  for offset in 0..10 {
    _ = audited_run(slow_network_lab(Int(seed) * 10 + offset), seed)
  }
}

test "a network that barely works spoils nothing" (seed: u32) {
  set_time_limit(120s)
  ended = audit_random_lab(seed, Shape { breakdowns: 0, min_loss: 60, max_loss: 85 })
  expect ended.samples().all(sample => sample.card.state is :finished | :resting)
}

test "a cut that never ends spoils nothing" (seed: u32) {
  set_time_limit(120s)
  ended = audit_random_lab(seed, Shape { min_instruments: 1, breakdowns: 0, endless_percent: 100 })
  expect ended.samples().all(sample => sample.card.state is :finished | :resting)
  check_waiting_is_forced(ended)
}

test "the random labs reach rescues, losses, doubts and refusals" {
  set_time_limit(120s)
  var rescues = 0, losses = 0, doubts = 0, refusals = 0
  for seed in 0..60 {
    ended = audit_random_lab(seed, Shape {})
    for sample in ended.samples() {
      rescues += sample.journal.count(entry => entry.event is :rescued(_))
      losses += sample.journal.count(entry => entry.event is :spoiled)
      doubts += sample.journal.count(entry => entry.event is :interrupted(_))
      refusals += sample.journal.count(entry => entry.event is :setback(:refused(_)))
    }
  }

  expect [rescues, losses, doubts, refusals].all(count => count >= 5)
}

test "the random labs print every kind of ending, mishap and reason" {
  set_time_limit(120s)
  var text = ""
  for seed in 0..150 {
    text.add(report.describe(audit_random_lab(seed, Shape {
      min_instruments: 1,
      endless_percent: 10,
    })))
  }

  phrases = [
    "LOST",
    "IN DOUBT",
    "WAITING",
    "RESCUED",
    "lost touch",
    "gave its slots back",
    "moved to",
    "missed",
    "is answering",
    "no free slot",
    "had promised",
    "didn't confirm",
    "went silent",
  ]
  expect phrases.filter(phrase => text.count(phrase) < 5) == []
}

test "with rulings, the rules hold and no sample is left waiting" (seed: u32) {
  set_time_limit(120s)
  shape = Shape { min_instruments: 1, breakdowns: 10, max_rulings: 3 }
  for max_loss in [0, 50] {
    ended = audit_random_lab(seed, Shape { ..shape, max_loss })
    expect ended.samples().all(sample => sample.card.state != :resting)
  }
}

test "with rulings and faults that never end, a sample waits only for what's out of reach" (
  seed: u32,
) {
  set_time_limit(120s)
  shape = Shape { min_instruments: 1, endless_percent: 30, max_rulings: 3 }
  check_waiting_is_forced(audit_random_lab(seed, shape))
}

test "the random labs reach every kind of ruling, and all that can follow one" {
  set_time_limit(120s)
  var sequels = List<(Decision, Event?)>()
  for seed in 0..400 {
    for sample in audit_random_lab(seed, Shape { breakdowns: 10, max_rulings: 3 }).samples() {
      for i, entry in sample.journal {
        if entry.event is :ruled(decision) {
          sequels.push((decision, sample.journal.get(i + 1)?.event))
        }
      }
    }
  }

  for decision in [Decision.happened, :redo] {
    next = sequels.filter(sequel => sequel.0 == decision).filter_map(sequel => sequel.1)
    expect next.count(event => event is :booked(_)) >= 3
    expect next.count(event => event is :rescued(_)) >= 3
    expect next.count(event => event is :spoiled) >= 3
  }

  expect sequels.has((:happened, none)) and sequels.has((:discard, none))
}

test "adding a ruling at the lab's end changes nothing before it's given" (
  seed: u32,
  decision: Decision,
  after: u8,
) {
  set_time_limit(120s)
  lab = random_lab(seed, Shape { breakdowns: 10, endless_percent: 10, max_rulings: 1 })
  ended = simulation.run(lab, seed)
  for sample in ended.samples() {
    card = sample.card
    if card.doubt() is some(doubt) {
      check_same_until(lab, seed, Ruling { doubt, decision, after }, card.interrupted_at + after)
    } else if Int(card.sample) == 0 {
      // This one is never given, so the whole run is the same.
      doubt = Doubt { sample: card.sample, action: card.steps[0].action }
      check_same_until(lab, seed, Ruling { doubt, decision, after }, ended.now / 60 + 1)
    }
  }
}

test "with holds and no breakdown, every sample finishes" (seed: u32) {
  set_time_limit(120s)
  ended = audit_random_lab(seed, Shape { min_instruments: 1, breakdowns: 0, max_holds: 6 })
  expect ended.samples().all(sample => sample.card.state == :finished)
}

test "with holds, breakdowns and rulings, the rules hold and no sample is left waiting" (
  seed: u32,
) {
  set_time_limit(120s)
  shape = Shape { min_instruments: 1, breakdowns: 10, max_rulings: 2, max_holds: 6 }
  for max_loss in [0, 50] {
    ended = audit_random_lab(seed, Shape { ..shape, max_loss })
    expect ended.samples().all(sample => sample.card.state != :resting)
  }
}

test "with holds and faults that never end, a sample waits only for what's out of reach" (
  seed: u32,
) {
  set_time_limit(120s)
  shape = Shape { min_instruments: 1, endless_percent: 30, max_rulings: 1, max_holds: 6 }
  check_waiting_is_forced(audit_random_lab(seed, shape))
}

test "rival rescues never sit out their last chance to ask before a hold" (seed: u32) {
  set_time_limit(120s)
  for offset in 0..10 {
    _ = audited_run(rescue_lab(Int(seed) * 10 + offset, max_holds: 3), seed)
  }
}

test "a sample on its own finishes as soon as its holds allow" (seed: u32) {
  set_time_limit(120s)
  for offset in 0..10 {
    lab = lone_sample_lab(Int(seed) * 10 + offset)
    card = simulation.run(lab, seed).samples()[0].card
    expect card.state == :finished and card.ready() == soonest_finish(lab)
  }
}

test "the random labs reach bookings, rescues, losses, moves and rulings during a hold" {
  set_time_limit(120s)
  var during_holds = List<Event>()
  shape = Shape { breakdowns: 10, max_rulings: 2, max_holds: 6 }
  for seed in 0..300 {
    lab = if seed < 200 { random_lab(seed, shape) } else { rescue_lab(seed, max_holds: 3) }
    ended = audited_run(lab, seed)
    for sample in ended.samples() {
      for entry in sample.journal {
        if is_on_hold(ended.lab, sample.card.sample, entry.at) { during_holds.push(entry.event) }
      }
    }
  }

  expect during_holds.count(event => event is :booked(_)) >= 3
  expect during_holds.count(event => event is :rescued(_)) >= 3
  expect during_holds.count(event => event is :spoiled) >= 3
  expect during_holds.count(event => event is :moved(_, _)) >= 3
  expect during_holds.count(event => event is :ruled(_)) >= 3
}

test "a rescue blames a hold only if it's what is in the way" (seed: u32) {
  set_time_limit(120s)
  for offset in 0..10 {
    _ = audited_run(hold_at_rescue_lab(Int(seed) * 10 + offset), seed)
  }
}

test "the labs with a hold at each rescue reach both reasons for having no room" {
  set_time_limit(120s)
  var text = ""
  for seed in 0..100 {
    text.add(report.describe(audited_run(hold_at_rescue_lab(seed), seed)))
  }

  expect text.count("a hold leaves no time") >= 5 and text.count("no free slot") >= 5
}
