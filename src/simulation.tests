import ./fixtures { mixer, oven, slot }
import ./lab { parse }

const bench = """
  instrument mixer can mix
  instrument oven can heat
  instrument spare can heat
  recipe paste
    step mix 5
    wait 10 to 30
    step heat 20
    stable
    step mix 5
  """

// Runs the lab above with these lines added, which have `;` between them.
fn run_bench(lines: Str, seed: Int = 1) -> Simulation {
  run(parse(bench + "\n" + lines.replace(";", "\n")), seed)
}

test "a sample goes through its recipe, and its next chain is booked while a step runs" {
  ended = run_bench("sample a paste")
  card = ended.samples()[0].card
  expect card.state == :finished and ended.now == 42 * 60
  expect card.begun == [slot(mixer, 2, 7), slot(oven, 17, 37), slot(mixer, 37, 42)]
}

test "a lab with no samples is done at once" { expect run_bench("").now == 0 }

test "a sample never starts if the network can't confirm its chain" {
  ended = run_bench("sample a paste;" + each("network loses 100%", "cut mixer at 0"))
  card = ended.samples()[0].card
  expect card.state == :resting and card.begun.is_empty() and ended.now == 24 * 3600
}

test "a confirmed chain needs no network" {
  ended = run_bench("sample a paste;cut mixer at 3;cut oven at 3;cut spare at 3")
  expect ended.samples()[0].card.begun == [slot(mixer, 2, 7), slot(oven, 17, 37)]
}

test "a run outlasts a long cut, a late arrival and a long rest" {
  lines = each(
    "sample a paste;cut mixer at 0 until 2000",
    "sample a paste at 2000",
    "recipe slow;step mix 1;stable at least 2000;step mix 1;sample a slow",
  )

  expect run_bench(lines).samples()[0].card.state == :finished
}

test "samples that compete over a bad network all finish" (seed: u32) {
  samples = List.filled_by(6, id => "sample s{id} paste").join(";")
  faults = "network loses 40%;network repeats 30%;network delays 0 to 100 seconds"
  ended = run_bench("{samples};{faults}", seed)
  expect ended.samples().count(sample => sample.card.state == :finished) == 6
}
