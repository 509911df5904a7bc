// Checks the samples that are on the racks, during a run and at its end.
import /src/simulation { Simulation }
import ./facts { able_to, instant, is_reachable, keeper_after, rest_of_chain }

// A sample that may still go on is where its journal last put it.
pub fn check_racks(run: Simulation) {
  for keeper in run.instruments {
    for sample in keeper.rack {
      if sample.card.state is not :resting | :running { continue }
      expect keeper_after(run.lab, sample.journal) == keeper.id
    }
  }
}

// A sample is left waiting only if a step of its next chain has no instrument within reach.
pub fn check_waiting_is_forced(ended: Simulation) {
  for keeper in ended.instruments {
    for sample in keeper.rack {
      if sample.card.state != :resting { continue }
      expect rest_of_chain(sample.card.steps, sample.card.begun.size).any(step => {
        not able_to(ended.lab, step)
          .any(id => is_reachable(ended.lab, keeper.id, id, instant(ended.now)))
      })
    }
  }
}
