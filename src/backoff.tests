// The longest wait that's seen after each of five refusals in a row, with a round trip of 2
// seconds.
fn longest_waits(fresh: Backoff) -> List<Second> {
  var rng = random.new(1), longest = List.filled(5, 0)
  for _ in 0..5000 {
    var backoff = copy fresh
    for edit wait in longest {
      now = backoff.until
      backoff.record_refusal(now, 2, edit rng)
      wait = max(wait, backoff.until - now)
    }
  }

  longest
}

test "the wait doubles with each refusal, up to a limit that's lower for a rescue" {
  expect longest_waits(for_departures()) == [31, 63, 127, 255, 511]
  expect longest_waits(for_rescue()) == [31, 63, 127, 127, 127]
}

test "a booking makes the wait short again" {
  var backoff = for_departures(), rng = random.new(1)
  for hour in 0..5 { backoff.record_refusal(hour * 3600, 2, edit rng) }
  backoff.record_booking()
  expect longest_waits(backoff) == longest_waits(for_departures())
}

test "a rescue's wait grows only while it's refused by instruments that have refused it before" {
  refusers = [0, 1, 2, 2, 0, 1, 3].map(id => InstrumentId(id))
  var backoff = for_rescue(), rng = random.new(1), longest = List.filled(refusers.size, 0)
  for _ in 0..5000 {
    for at, refuser in refusers {
      now = backoff.until
      backoff.record_rescue_refusal(refuser, now, 2, edit rng)
      longest[at] = max(longest[at], backoff.until - now)
    }

    backoff.record_booking()
  }

  expect longest == [31, 31, 31, 63, 127, 127, 31]
}
