// The chemist's rulings on steps that may have happened.
import ./recipe { Minute, Minutes, SampleId }

// A sample's step of this action, which a breakdown has interrupted.
pub data Doubt { sample: SampleId, action: Text }

pub type Decision = happened | redo | discard

// `after` counts from the breakdown.
pub data Ruling { doubt: Doubt, decision: Decision, after: Minutes }

data Pending { due: Minute, ruling: Ruling }

pub type Chemist {
  pub readonly written: ProofOnly<List<Ruling>>,
  pub readonly unused: List<Ruling>,  // In the order written.
  pending: List<Pending> = [],
  pub readonly given: List<Ruling> = [],
  pub readonly last_due: Minute = 0,  // The minute of the last ruling that's given or on its way.
}
  // Each line is unused, on its way or given. So none is given twice, and none is made up.
  claim every line: Ruling {
    @unused.count(ruling => ruling == line)
        + @pending.count(next => next.ruling == line)
        + @given.count(ruling => ruling == line)
      == @written.count(ruling => ruling == line)
  }
  claim every method { @written == old @written }
  claim every method except [give_ruling] { @given == old @given }

pub fn Chemist.new(take rulings: List<Ruling>) -> Chemist {
  Chemist { written: proof_only(rulings), unused: rulings }
}

pub fn Chemist.has_ruling_on_its_way(self) -> Bool { not @pending.is_empty() }

// Sends the next ruling for this doubt on its way, if there's one left.
pub fn Chemist.ask(edit self, now: Minute, doubt: Doubt) {
  at = @unused.find_where(ruling => ruling.doubt == doubt) else return
  ruling = @unused.remove(at)
  due = now + ruling.after
  @pending.push(Pending { due, ruling })
  @last_due = max(@last_due, due)
}

// Gives one of the rulings that are due, in the order of the lab's samples.
pub fn Chemist.give_ruling(edit self, now: Minute) -> Ruling? {
  claim @given == if result is some(ruling) { old @given + [ruling] } else { old @given }

  at = try @pending.find_min_by(next => (next.due, Int(next.ruling.doubt.sample)))
  if @pending[at].due > now { return none }
  ruling = @pending.remove(at).ruling
  @given.push(ruling)
  ruling
}
