import ./fixtures { oven, slot }

fn request(sample: Int, revision: Int, times: [(Int, Int)]) -> Request {
  slots = times.map(((start, end)) => slot(oven, start, end))
  Request { sample: SampleId(sample), revision, slots }
}

test "a request is granted whole or not at all" {
  var calendar = Calendar.new()
  expect calendar.reserve(request(1, 1, [(10, 20)])) == :granted
  expect calendar.reserve(request(2, 1, [(0, 5), (19, 25)])) == :refused
  expect calendar.bookings.size == 1
  expect calendar.reserve(request(2, 2, [(0, 10), (20, 25)])) == :granted
}

test "a repeated request is granted again, and books nothing more" {
  var calendar = Calendar.new()
  for _ in 0..2 {
    expect calendar.reserve(request(1, 1, [(10, 20)])) == :granted
  }

  expect calendar.bookings.size == 1
}

test "a request that arrives after its own release books nothing" {
  var calendar = Calendar.new()
  expect calendar.reserve(request(1, 2, [])) == :granted
  expect calendar.reserve(request(1, 1, [(10, 20)])) == :outdated
  expect calendar.bookings.is_empty()
}

test "a sample keeps its old slot when a new one is refused, and may move within its own time" {
  var calendar = Calendar.new()
  _ = calendar.reserve(request(1, 1, [(10, 20)]))
  _ = calendar.reserve(request(2, 1, [(30, 40)]))
  expect calendar.reserve(request(1, 2, [(10, 20), (25, 35)])) == :refused
  expect calendar.has_booking(SampleId(1), slot(oven, 10, 20))
  expect calendar.reserve(request(1, 3, [(10, 20), (15, 25)])) == :granted
}

test "a slot is given back even by a request that's refused" {
  var calendar = Calendar.new()
  _ = calendar.reserve(request(1, 1, [(10, 20)]))
  _ = calendar.reserve(request(2, 1, [(30, 40)]))
  expect calendar.reserve(request(1, 2, [(25, 35)])) == :refused
  expect calendar.reserve(request(3, 1, [(10, 20)])) == :granted
}

test "a booking is forgotten once it has ended" {
  var calendar = Calendar.new()
  _ = calendar.reserve(request(1, 1, [(0, 10), (10, 11)]))
  calendar.forget_past(10)
  expect calendar.bookings.map(booking => booking.slot) == [slot(oven, 10, 11)]
}
