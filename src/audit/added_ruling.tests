// Checks that adding a ruling at the lab's end changes nothing that happens before it's given.
import /src/chemist { Ruling }
import /src/lab { Lab }
import /src/simulation { Simulation }

// Runs a lab with and without one more ruling, side by side, until the minute when that's given.
pub fn check_same_until(lab: Lab, seed: Int, ruling: Ruling, given_at: Int) {
  var without = Simulation.new(lab, seed)
  var added = Simulation.new(Lab { ..lab, rulings: lab.rulings + [ruling] }, seed)
  while without.now < given_at * 60 {
    without.advance()
    added.advance()
    expect added.samples().map(sample => sample.journal)
      == without.samples().map(sample => sample.journal)
    if without.is_over { return }
    expect not added.is_over and added.outbox == without.outbox
    expect added.network.sent == without.network.sent and added.network.lost == without.network.lost
  }
}
