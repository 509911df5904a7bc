import ./fixtures { mix_heat_mix, mixer, oven, slot }

fn is_route_from_start(slots: [Slot]) -> Bool { check_route(mix_heat_mix(), 0, 0, slots) }

test "a gap may equal its minimum or its maximum, but not pass them" {
  gap = each(9, 10, 30, 31)
  slots = [slot(mixer, 0, 5), slot(oven, 5 + gap, 25 + gap)]
  expect is_route_from_start(slots) == (gap == 10 or gap == 30)
}

test "a route can't stop short of a stable point, or run past the recipe" {
  whole = [slot(mixer, 0, 5), slot(oven, 15, 35), slot(mixer, 900, 905)]
  expect not is_route_from_start(whole[..1])
  expect is_route_from_start(whole[..2]) and is_route_from_start(whole)
  expect not check_route(mix_heat_mix(), 2, 35, [slot(mixer, 35, 40), slot(mixer, 40, 45)])
}

test "a slot needs a capable instrument and the step's length" {
  expect not is_route_from_start([slot(mixer, 0, 5), slot(mixer, 15, 35)])
  expect not is_route_from_start([slot(mixer, 0, 5), slot(oven, 15, 34)])
}

test "a chain ends at the next stable point" {
  expect chain_from(mix_heat_mix(), 0).map(step => step.action) == ["mix", "heat"]
  expect chain_from(mix_heat_mix(), 1).size == 1 and chain_from(mix_heat_mix(), 2).size == 1
}

test "slots that only touch, or are on different instruments, don't overlap" {
  expect slot(oven, 0, 5).overlaps(slot(oven, 4, 9))
  expect not slot(oven, 0, 5).overlaps(slot(oven, 5, 9))
  expect not slot(oven, 0, 5).overlaps(slot(mixer, 0, 5))
}
