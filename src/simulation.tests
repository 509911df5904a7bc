import ./fixtures { mixer, oven, slot, spare_oven }
import ./rules/helpers { run_bench }

test "a sample resting on a broken instrument carries on, and books from another" {
  ended = run_bench("sample a paste;break mixer at 8 until 60")
  card = ended.samples()[0].card
  expect card.state == :finished and card.begun[1..] == [slot(oven, 17, 37), slot(mixer, 62, 67)]
}

test "a sample still spoils on time while every instrument is broken" {
  ended = run_bench("sample a paste;break mixer at 8;break oven at 8;break spare at 8")
  expect ended.samples()[0].card.state == :spoiled and ended.now == 37 * 60
}

test "a breakdown too late for silence to show is found at the door, and the sample rescued" {
  card = run_bench("sample a paste;break oven at 17").samples()[0].card
  expect card.state == :finished and card.begun[1] == slot(spare_oven, 19, 39)
}

test "a rescue uses the last minute of a limit, but no more" {
  max = each(10, 11)
  recipe = "recipe tight;step mix 5;wait 10 to {max};step heat 20"
  card = run_bench("{recipe};sample a tight;break oven at 17").samples()[0].card
  expect card.begun.get(1) == if max == 11 { slot(spare_oven, 18, 38) } else { none }
}

test "a rescue that's granted in time stands, though the old slot is missed in the meantime" {
  // The spare is asked at minute 19, the oven's slot is missed at 20, and the grant comes at 21.
  recipe = "recipe tight;step mix 5;wait 10 to 11;step heat 20;sample a tight"
  card = run_bench("{recipe};network delays 60 to 60 seconds;break oven at 16").samples()[0].card
  expect card.begun.get(1) == slot(spare_oven, 21, 41)
}

test "a rescue rebooks every remaining step of the chain" {
  recipe = "recipe three;step mix 5;wait 10 to 30;step heat 20;wait 0 to 0;step mix 1"
  card = run_bench("{recipe};sample a three;break oven at 17").samples()[0].card
  expect card.begun[1..] == [slot(spare_oven, 19, 39), slot(mixer, 39, 40)]
}

test "a sample can be rescued twice, and by an instrument that was repaired" {
  faults = "break oven at 4 until 25;break spare at 9"
  ended = run_bench("sample a paste;{faults}")
  sample = ended.samples()[0]
  expect sample.card.state == :finished and sample.card.begun[1] == slot(oven, 27, 47)
  expect sample.journal.count(entry => entry.event is :rescued(_)) == 2
}

test "a sample is rescued when its keeper breaks down along with its next instrument" {
  card = run_bench("sample a paste;break mixer at 9;break oven at 9").samples()[0].card
  expect card.begun[1] == slot(spare_oven, 17, 37)
}
