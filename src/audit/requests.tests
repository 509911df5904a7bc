// Checks that a sample asks again on every beat until it's answered, whatever has been lost.
import /src/simulation { Simulation }

// Called after each tick.
pub fn check_requests(run: Simulation) {
  for keeper in run.instruments {
    if not keeper.is_working { continue }
    for sample in keeper.rack {
      card = sample.card
      for slot in card.proposal {
        if not card.awaits(slot.instrument) { continue }
        times_asked = run.outbox.count(sent => {
          sent.from == keeper.id
            and sent.to == slot.instrument
            and sent.message is :request(request)
            and request.sample == card.sample
            and request.slots.has(slot)
        })

        expect times_asked == 1
      }
    }
  }
}
