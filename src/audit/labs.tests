// Makes random labs for the audit.
import random
import /src/hold { Hold }
import /src/lab { Lab, parse }

pub data Shape {
  min_instruments: Int = 3,
  max_instruments: Int = 5,
  breakdowns: Int = 6,
  endless_percent: Int = 0,  // The share of breakdowns and cuts that never end.
  min_loss: Int = 0,
  max_loss: Int = 50,
  max_delays: List<Int> = [2, 40, 200],
  max_slack: Int = 14,   // The most that a maximum gap is above its minimum.
  max_rulings: Int = 0,  // For each sample and action.
  max_holds: Int = 0,    // For each sample.
}

// A small, crowded lab with tight limits.
pub fn random_lab(seed: Int, shape: Shape) -> Lab {
  var rng = random.new(seed), text = ""
  size = rng.between(shape.min_instruments, shape.max_instruments)
  for id in 0..size {
    text.add("instrument i{id} can")
    for action in id % 3..3 by size { text.add(" a{action}") }  // Every action has an instrument.
    text.add(" a{rng.below(3)}\n")
  }

  for id in 0..2 {
    text.add("recipe r{id}\n{random_steps(edit rng, shape.max_slack)}")
  }

  for id in 0..rng.between(1, 8) {
    text.add("sample s{id} r{rng.below(2)} at {rng.below(20)}\n")
  }

  for fault in List.filled(shape.breakdowns, "break") + List.filled(rng.below(3), "cut") {
    from = rng.below(50)
    text.add("{fault} i{rng.below(size)} at {from}")
    if rng.below(100) >= shape.endless_percent { text.add(" until {from + rng.between(1, 40)}") }
    text.add("\n")
  }

  text.add("network loses {rng.between(shape.min_loss, shape.max_loss)}%\n")
  text.add("network repeats {rng.below(50)}%\n")
  max_delay = shape.max_delays[rng.below(shape.max_delays.size)]
  text.add("network delays {max_delay * rng.below(2)} to {max_delay} seconds\n")
  text.add(random_rulings(edit rng, parse(text), shape.max_rulings))
  parse(text + random_holds(edit rng, parse(text), shape.max_holds, within: 60))
}

// Most are short enough for a chain to span. They may overlap, and are in no order.
fn random_holds(edit rng: random.Rng, lab: Lab, max_holds: Int, within: Int) -> Text {
  var text = ""
  for sample in lab.samples {
    for _ in 0..rng.between(0, max_holds) {
      from = rng.below(within)
      length = rng.between(1, [1, 4, 12, 40][rng.below(4)])
      text.add("hold {sample.name} at {from} until {from + length}\n")
    }
  }

  text
}

// A lab with one sample, and nothing but its holds to delay it.
pub fn lone_sample_lab(seed: Int) -> Lab {
  var rng = random.new(seed), text = "recipe r\n{random_steps(edit rng, 8)}sample s r\n"
  for id in 0..3 { text.add("instrument i{id} can a{id}\n") }
  parse(text + random_holds(edit rng, parse(text), 8, within: 60))
}

// Most come soon enough for a rescue. The lines are in no order.
fn random_rulings(edit rng: random.Rng, lab: Lab, max_rulings: Int) -> Text {
  var lines = List<Text>()
  for sample in lab.samples {
    for action in Set.of(sample.steps.map(step => step.action)) {
      for _ in 0..rng.between(0, max_rulings) {
        decision = ["happened", "happened", "redo", "redo", "discard"][rng.below(5)]
        after = rng.below([1, 4, 12, 60][rng.below(4)])
        lines.push("ruling {sample.name} {action} {decision} after {after}\n")
      }
    }
  }

  rng.shuffle(edit lines)
  lines.join("")
}

fn random_steps(edit rng: random.Rng, max_slack: Int) -> Text {
  var text = ""
  for step in 0..rng.between(1, 5) {
    low = rng.below(6)
    gap = if rng.below(4) == 0 {
      "stable at least {low}"
    } else {
      "wait {low} to {low + rng.below(max_slack + 1)}"
    }

    if step > 0 { text.add("{gap}\n") }
    text.add("step a{rng.below(3)} {rng.between(1, 6)}\n")
  }

  text
}

// A lab with no faults, in which every rack's samples arrive at once and need the other instruments
// for a long time. Half of these have a fixed delay, which does nothing to break a tie.
pub fn rival_lab(seed: Int, max_delays: [Int]) -> Lab {
  var rng = random.new(seed), text = ""
  size = rng.between(2, 4)
  backlog = rng.between(1, 4)
  for id in 0..size {
    text.add("instrument i{id} can a{id}\nrecipe r{id}\nstep a{id} {rng.between(20, 120)}\n")
    for step in 1..rng.between(size, 2 * size) {
      text.add("wait 0 to {rng.below(6)}\nstep a{(id + step) % size} {rng.between(20, 120)}\n")
    }

    for place in 0..backlog { text.add("sample s{id}-{place} r{id}\n") }
  }

  max_delay = max_delays[rng.below(max_delays.size)]
  text.add("network delays {max_delay * rng.below(2)} to {max_delay} seconds\n")
  parse(text)
}

// A lab in which one sample wants an instrument for days, and the faults come while it's booking or
// under way. Then a sample that needs only a few minutes arrives at each instrument.
pub fn long_slot_lab(seed: Int) -> Lab {
  var rng = random.new(seed), text = "recipe long\n{random_steps(edit rng, 14)}"
  text.add("wait 0 to 5\nstep a{rng.below(3)} {rng.between(1400, 3000)}\nsample first long at 5\n")
  for id in 0..3 {
    text.add("instrument i{id} can a{id}\nrecipe r{id}\nstep a{id} 5\nsample s{id} r{id} at 30\n")
  }

  for fault in ["cut", "break"] {
    text.add("{fault} i{rng.below(3)} at {rng.between(5, 15)}\n")
  }

  text.add("network loses {rng.below(51)}%\nnetwork delays 0 to {rng.below(60)} seconds\n")
  parse(text)
}

// A lab in which each sample's oven breaks at the same time, so that their rescues compete for the
// spares. Other samples have some of the spares' time.
pub fn rescue_lab(seed: Int, loss: Int = 0, max_holds: Int = 0) -> Lab {
  var rng = random.new(seed), text = "instrument press can press\n"
  broken_at = rng.between(7, 9)  // The heating is due at minute 8 or a little later.
  for id in 0..rng.between(2, 4) {
    text.add("instrument m{id} can mix{id}\ninstrument o{id} can heat{id}\n")
    text.add("instrument x{id} can heat0 heat1 heat2 heat3 bake{id}\nbreak o{id} at {broken_at}\n")
    text.add("recipe r{id}\nstep mix{id} 4\nwait 2 to {[3, 4, 5, 12][rng.below(4)]}\n")
    if rng.below(3) == 0 { text.add("step mix{id} 1\nwait 0 to {rng.below(3)}\n") }
    text.add("step heat{id} {rng.between(2, 20)}\nsample s{id} r{id}\n")
    if rng.below(2) == 0 { continue }
    text.add("recipe b{id}\nstep press 1\nwait {rng.below(16)} to 15\nstep bake{id} 8\n")
    text.add("sample t{id} b{id}\n")
  }

  text.add("network loses {loss}%\n")
  max_delay = [0, 1, 10, 15, 40][rng.below(5)]
  text.add("network delays {max_delay * rng.below(2)} to {max_delay} seconds\n")
  parse(text + random_holds(edit rng, parse(text), max_holds, within: 20))
}

// The same, with a hold on each sample that begins at about the time of its rescue.
pub fn hold_at_rescue_lab(seed: Int) -> Lab {
  var rng = random.stream(seed, 1), lab = rescue_lab(seed)
  for edit sample in lab.samples {
    from = rng.between(9, 12)
    sample.holds.push(Hold { from, until: from + rng.between(1, 15) })
  }

  lab
}

// A lab whose gaps leave about a round trip for a rescue. Most instruments can do most steps, so
// the one that has a sample can often finish its chain. The faults come once the samples have set
// out.
pub fn slow_network_lab(seed: Int) -> Lab {
  var rng = random.new(seed), text = ""
  size = rng.between(3, 5)
  for id in 0..size {
    text.add("instrument i{id} can a{id % 3} a{rng.below(3)} a{rng.below(3)}\n")
  }

  max_delay = [20, 40, 90, 180][rng.below(4)]
  for id in 0..rng.between(1, 4) {
    text.add("recipe r{id}\nstep a{rng.below(3)} {rng.between(1, 6)}\n")
    for _ in 0..rng.between(1, 2) {
      low = rng.between(2, 8)
      text.add("wait {low} to {low + rng.between(1, 2 + max_delay / 30)}\n")
      text.add("step a{rng.below(3)} {rng.between(1, 6)}\n")
    }

    text.add("sample s{id} r{id} at {rng.between(5, 10)}\n")
  }

  for _ in 0..rng.between(2, 6) {
    from = 10 + max_delay / 30 + rng.below(15)
    text.add("break i{rng.below(size)} at {from} until {from + rng.between(1, 12)}\n")
  }

  text.add("network loses {20 * rng.below(2)}%\n")
  text.add("network delays {max_delay * rng.below(2)} to {max_delay} seconds\n")
  parse(text + random_holds(edit rng, parse(text), 1, within: 30))
}
