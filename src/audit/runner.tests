// Runs a lab with all the checks that apply to every run, on each beat and at the end.
import /src/lab { Lab }
import /src/simulation { Simulation }
import ./demand { Demand }
import ./departures { check_departures }
import ./hearings { Hearings }
import ./journal { check_holds_are_shown, check_journal }
import ./late_answers { LateAnswers }
import ./printed { check_report }
import ./promises { check_no_shared_instrument, check_promises }
import ./racks { check_racks }
import ./reasons { Reasons }
import ./releases { Releases }
import ./requests { check_requests }
import ./rescues { Rescues }
import ./wiretap { Wiretap }

pub fn audited_run(lab: Lab, seed: Int) -> Simulation {
  var run = Simulation.new(lab, seed), wiretap = Wiretap(), hearings = Hearings()
  var late_answers = LateAnswers()
  var demand = Demand(), reasons = Reasons(), releases = Releases(), rescues = Rescues()
  loop {
    now = run.now
    wiretap.listen(run)
    reasons.prepare(run, wiretap)
    run.advance()
    demand.record(run, now)
    check_promises(run)
    check_racks(run)
    reasons.check(run, wiretap, demand, now)
    if run.is_over { break }
    check_requests(run)
    releases.check(run, now)
    rescues.check(run, wiretap, demand, now)
    hearings.check(run, wiretap, now)
    late_answers.check(run, demand, now)
  }

  expect run.samples().map(sample => Int(sample.card.sample))
    == List.filled_by(lab.samples.size, id => id)
  for sample in run.samples() {
    check_journal(lab, sample)
    check_holds_are_shown(lab, sample)
  }

  check_no_shared_instrument(run)
  check_departures(run)
  check_report(run)
  run
}
