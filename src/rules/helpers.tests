// What the tests in this folder share. Each file here runs whole labs, to test one group of rules.
// A test that reads the report runs the real main, with the helpers in src/main.tests.
import /src/card { State }
import /src/fixtures { bench, lab_file }
import /src/lab { parse }
import /src/simulation { Simulation, run }

pub fn run_lab(lines: Str, seed: Int = 1) -> Simulation { run(parse(lab_file(lines)), seed) }

pub fn run_bench(lines: Str, seed: Int = 1) -> Simulation { run_lab("{bench()};{lines}", seed) }

pub fn states(ended: Simulation) -> List<State> { ended.samples().map(sample => sample.card.state) }

// On the bench, this sample's heating, from 17 to 37, is put in doubt at minute 20.
pub const doubted = "sample a paste;break oven at 20"

pub const mix_and_heat =
  "instrument m can mix;instrument o can heat;recipe p;step mix 5;wait 10 to 30;step heat 20"
