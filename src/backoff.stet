// How long to wait after a refusal, before asking for slots again.
//
// Two samples can each win part of the same time, and both be refused. If they then retry in step,
// they collide forever. A short random wait doesn't part them, since each also waits for the news
// that the other has let go, and that reaches both at once. So the wait grows until it outlasts it.
import random
import ./network { Second }
import ./peers { tick_seconds }
import ./recipe { InstrumentId }

pub type Backoff {
  max_scale: Int,  // The longest wait, as a multiple of the first one.
  scale: Int = 1,
  until: Second = 0,
  refusers: List<InstrumentId> = [],  // Those that have refused a rescue since the last booking.
}

// Stable samples can afford to wait until even a crowd of rivals has thinned out.
pub fn for_departures() -> Backoff { Backoff { max_scale: 16 } }

pub fn for_rescue() -> Backoff { Backoff { max_scale: 4 } }

pub fn Backoff.is_over(self, now: Second) -> Bool { now >= @until }

pub fn Backoff.record_refusal(edit self, now: Second, round_trip: Second, edit rng: random.Rng) {
  if not @is_over(now) { return }  // This answers a request from before the wait began.
  @until = now + rng.below(@scale * (round_trip + 2 * tick_seconds))
  @scale = min(2 * @scale, @max_scale)
}

// Rivals that block each other keep meeting on the same instruments. A rescue that's refused by a
// new one has only lost a race, and a longer wait would use up its time for nothing.
pub fn Backoff.record_rescue_refusal(
  edit self,
  refuser: InstrumentId,
  now: Second,
  round_trip: Second,
  edit rng: random.Rng,
) {
  if not @refusers.has(refuser) { @scale = 1 }
  @refusers.push_unique(refuser)
  @record_refusal(now, round_trip, edit rng)
}

pub fn Backoff.cut_short(edit self, now: Second) { @until = min(@until, now) }

pub fn Backoff.record_booking(edit self) {
  @scale = 1
  @refusers.clear()
}
