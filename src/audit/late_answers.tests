// Checks that a sample in danger never waits for an answer that can't come in time, while the
// instrument that has it is free to finish its chain.
import /src/network { Second }
import /src/recipe { InstrumentId, SampleId }
import /src/simulation { Simulation }
import ./demand { Demand }
import ./facts { is_answered_by }
import ./searches { has_room_for_rest }

data Attempt { sample: SampleId, proposed_in: Int, keeper: InstrumentId }

// When each keeper began to ask for each proposal. It has been working ever since.
pub type LateAnswers { asked: Map<Attempt, Second> = Map() }

pub fn LateAnswers.new() -> LateAnswers { LateAnswers {} }

// Called after each tick.
pub fn LateAnswers.check(edit self, run: Simulation, demand: Demand, now: Second) {
  var asked = Map<Attempt, Second>()
  for keeper in run.instruments {
    if not keeper.is_working { continue }
    for sample in keeper.rack {
      card = sample.card
      first = card.proposal.first() else continue
      if card.steps[card.begun.size].gap_before.max is none { continue }
      attempt = Attempt { sample: card.sample, proposed_in: card.proposed_in, keeper: keeper.id }
      asked[attempt] = @asked.get(attempt) else now

      needs_network =
        card.proposal.any(slot => slot.instrument != keeper.id and card.awaits(slot.instrument))
      if not needs_network or is_answered_by(run.lab, asked[attempt], first.start) { continue }
      expect not has_room_for_rest(run.lab, card, slot => {
        slot.instrument == keeper.id
          and slot.start * 60 > now
          and not demand.has_rival(card.sample, slot, now)
      })
    }
  }

  @asked = asked
}
