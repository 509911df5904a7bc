// What one instrument has heard of the others. It may be out of date, so it only guides planning.
import ./calendar { Booking }
import ./network { Delay, Second }
import ./recipe { InstrumentId }

// How often an instrument sends its bulletin, and repeats requests that have had no answer.
pub const tick_seconds = 15

// An instrument is given up on after this many bulletins in a row have failed to arrive.
const missed_bulletins = 8

// A copy of an instrument's calendar, which also shows that it was working when it sent it.
pub data Bulletin { sent: Second, bookings: Frozen<List<Booking>> }

pub type Peers {
  max_delay: Delay,
  latest: Map<InstrumentId, Bulletin> = Map(),
  listening_since: Second = 0,
  seen_broken: Map<InstrumentId, Second> = Map(),  // Kept until a later bulletin arrives.
}

pub fn Peers.new(max_delay: Delay) -> Peers { Peers { max_delay } }

pub fn Peers.round_trip(self) -> Second { 2 * @max_delay }

// When an answer comes at the longest delay, to a request that's been repeated since `asked`.
// One that came while this instrument was broken has to be asked for again.
pub fn Peers.answered_by(self, asked: Second) -> Second {
  max(asked, @listening_since) + @round_trip()
}

fn Peers.is_recent(self, time: Second, now: Second) -> Bool {
  now - time <= @max_delay + missed_bulletins * tick_seconds
}

pub fn Peers.hear(edit self, peer: InstrumentId, take bulletin: Bulletin) {
  if @latest.get(peer) is some(known) and known.sent > bulletin.sent { return }
  if @seen_broken.get(peer) is some(time) and time >= bulletin.sent { return }
  _ = @seen_broken.swap_remove(peer)
  @latest[peer] = bulletin
}

// The robot found the peer broken, so there's no need to wait for its bulletins to stop.
pub fn Peers.see_broken(edit self, peer: InstrumentId, now: Second) { @seen_broken[peer] = now }

// Hearing nothing while this instrument was itself broken says nothing about the others.
pub fn Peers.resume_listening(edit self, now: Second) { @listening_since = now }

pub fn Peers.is_answering(self, peer: InstrumentId, now: Second) -> Bool {
  not @seen_broken.has(peer)
    and @latest.get(peer) is some(bulletin)
    and @is_recent(bulletin.sent, now)
}

// At first a peer is neither answering nor silent, as its bulletins may still be on their way.
pub fn Peers.is_silent(self, peer: InstrumentId, now: Second) -> Bool {
  @seen_broken.has(peer) or not (@is_answering(peer, now) or @is_recent(@listening_since, now))
}

// The peer has yet to have its chance to be heard, since the start or this instrument's repair.
// If it was seen broken before then, it may have been repaired too.
pub fn Peers.is_unheard(self, peer: InstrumentId, now: Second) -> Bool {
  @is_recent(@listening_since, now)
    and not @is_answering(peer, now)
    and not (@seen_broken.get(peer) is some(time) and time >= @listening_since)
}

pub fn Peers.answering(self, now: Second) -> List<InstrumentId> {
  @latest.keys().filter(peer => @is_answering(peer, now))
}

pub fn Peers.bookings(self) -> List<Booking> {
  var bookings = List<Booking>()
  for _, bulletin in @latest { bookings.extend(bulletin.bookings.value) }
  bookings
}
