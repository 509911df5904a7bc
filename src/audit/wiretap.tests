// Listens in on the network, so that the audit knows what each instrument has been told.
import /src/instrument { Answer }
import /src/network { Second }
import /src/recipe { InstrumentId }
import /src/simulation { Simulation }

pub type Wiretap {
  latest_bulletin: Map<(InstrumentId, InstrumentId), Second> = Map(),
  pub readonly answers: List<(InstrumentId, Answer)> = [],  // This tick's, and who sent each.
}

pub fn Wiretap.new() -> Wiretap { Wiretap {} }

// Called before each tick. It misses only a reply that's both sent and delivered during the tick.
pub fn Wiretap.listen(edit self, run: Simulation) {
  @answers.clear()
  var network = copy run.network
  while network.receive(run.now) is some((_, envelope)) {
    listener = run.instruments[Int(envelope.to)]
    if not listener.is_working { continue }
    match envelope.message {
      :bulletin(bulletin) => {
        edit latest = @latest_bulletin.get_or_insert((envelope.to, envelope.from), 0)
        latest = max(latest, bulletin.sent)
      }
      :answer(answer) => if listener.rack.any(sample => sample.card.sample == answer.sample) {
        @answers.push((envelope.from, answer))
      }
      :request(_) => {}
    }
  }
}

// When the newest bulletin that `listener` has had from `sender` was sent.
pub fn Wiretap.last_news(self, listener: InstrumentId, sender: InstrumentId) -> Second? {
  try @latest_bulletin.get((listener, sender))
}
