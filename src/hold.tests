import ./fixtures { new_hold }

test "holds that overlap, touch or lie inside each other are joined, in any order" {
  written = [
    new_hold(50, 60),
    new_hold(20, 40),
    new_hold(5, 25),
    new_hold(22, 23),
    new_hold(40, 49),
  ]
  expect merge(written) == [new_hold(5, 49), new_hold(50, 60)]
}

test "a hold covers its first minute and not its last" {
  merged = [new_hold(5, 10), new_hold(20, 30)]
  expect [4, 5, 9, 10].map(minute => first_free(merged, minute)) == [4, 10, 10, 10]
  expect during(merged, 10, 19).is_empty() and during(merged, 9, 20) == merged
}

test "the first free minute agrees with a search of the holds as written" (spans: List<(u8, u8)>) {
  written = spans.map(((from, length)) => new_hold(from, Int(from) + 1 + length % 16))
  merged = merge(written)
  var free = 300
  for minute in reverse 0..300 {
    if written.all(hold => minute < hold.from or hold.until <= minute) { free = minute }
    expect first_free(merged, minute) == free
  }
}
