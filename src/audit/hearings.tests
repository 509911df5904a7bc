// Checks that a stable sample chooses its slots only once each instrument that could do a step of
// its chain has had its chance to be heard.
import /src/network { Second }
import /src/recipe { InstrumentId, SampleId }
import /src/simulation { Simulation }
import ./facts {
  Span, able_to, first_working, keeper_after, rest_of_chain, silence, works_throughout,
}
import ./wiretap { Wiretap }

pub type Hearings {
  proposed_in: Map<SampleId, Int> = Map(),
  occupied: List<InstrumentId> = [],  // Those that had samples on their racks before this tick.
  // When a keeper last had news of another that the wiretap doesn't show.
  other_news: Map<(InstrumentId, InstrumentId), Second> = Map(),
}

pub fn Hearings.new() -> Hearings { Hearings {} }

// Called after each tick.
pub fn Hearings.check(edit self, run: Simulation, wiretap: Wiretap, now: Second) {
  if now % 60 == 0 { @record_robots_news(run, now) }
  for keeper in run.instruments {
    for sample in keeper.rack {
      card = sample.card
      if card.proposal.is_empty() or @proposed_in.get(card.sample) == card.proposed_in { continue }
      @proposed_in[card.sample] = card.proposed_in
      if card.steps[card.begun.size].gap_before.max is not none { continue }
      for step in rest_of_chain(card.steps, card.begun.size) {
        expect able_to(run.lab, step).all(id => @has_had_chance(run, wiretap, keeper.id, id, now))
      }
    }
  }

  @occupied = run.instruments.filter_map(keeper => {
    if keeper.rack.is_empty() { none } else { keeper.id }
  })

  // A refusal comes with a bulletin, and may be too quick for the wiretap.
  for sent in run.outbox {
    if sent.message is :request(_) { @other_news[(sent.from, sent.to)] = now }
  }
}

// The robot finds an instrument broken when it takes a sample from it, or brings one to it.
fn Hearings.record_robots_news(edit self, run: Simulation, now: Second) {
  if first_working(run.lab, now / 60) is some(keeper) {
    for id in @occupied {
      if not run.instruments[Int(id)].is_working { @other_news[(keeper, id)] = now }
    }
  }

  for sample in run.samples() {
    for i, entry in sample.journal {
      if entry.at * 60 != now { continue }
      if entry.event is :moved(from, to) { @other_news[(to, from)] = now }
      if entry.event is :missed_slot(slot) {
        @other_news[(keeper_after(run.lab, sample.journal[..i]), slot.instrument)] = now
      }
    }
  }
}

fn Hearings.has_had_chance(
  self,
  run: Simulation,
  wiretap: Wiretap,
  keeper: InstrumentId,
  other: InstrumentId,
  now: Second,
) -> Bool {
  since = now - silence(run.lab)
  other == keeper
    or (since > 0 and works_throughout(run.lab, keeper, Span { first: since - 1, last: now }))
    or (wiretap.last_news(keeper, other) is some(sent) and sent >= since)
    or (@other_news.get((keeper, other)) is some(first)
      and works_throughout(run.lab, keeper, Span { first, last: now }))
}
