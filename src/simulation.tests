import ./fixtures { mixer, oven, slot, spare_oven }
import ./recipe { InstrumentId }
import ./rules/helpers { run_bench, run_lab, states }

test "a sample resting on a broken instrument carries on, and books from another" {
  ended = run_bench("sample a paste;break mixer at 8 until 60")
  card = ended.samples()[0].card
  expect card.state == :finished and card.begun[1..] == [slot(oven, 17, 37), slot(mixer, 62, 67)]
}

test "a sample still spoils on time while every instrument is broken" {
  ended = run_bench("sample a paste;break mixer at 8;break oven at 8;break spare at 8")
  expect ended.samples()[0].card.state == :spoiled and ended.now == 37 * 60
}

test "a breakdown too late for silence to show is found at the door, and the sample rescued" {
  card = run_bench("sample a paste;break oven at 17").samples()[0].card
  expect card.state == :finished and card.begun[1] == slot(spare_oven, 19, 39)
}

test "a rescue uses the last minute of a limit, but no more" {
  max = each(10, 11)
  recipe = "recipe tight;step mix 5;wait 10 to {max};step heat 20"
  card = run_bench("{recipe};sample a tight;break oven at 17").samples()[0].card
  expect card.begun.get(1) == if max == 11 { slot(spare_oven, 18, 38) } else { none }
}

test "a rescue that's granted in time stands, though the old slot is missed in the meantime" {
  // The spare is asked at minute 19, the oven's slot is missed at 20, and the grant comes at 21.
  recipe = "recipe tight;step mix 5;wait 10 to 11;step heat 20;sample a tight"
  card = run_bench("{recipe};network delays 60 to 60 seconds;break oven at 16").samples()[0].card
  expect card.begun.get(1) == slot(spare_oven, 21, 41)
}

test "a rescue rebooks every remaining step of the chain" {
  recipe = "recipe three;step mix 5;wait 10 to 30;step heat 20;wait 0 to 0;step mix 1"
  card = run_bench("{recipe};sample a three;break oven at 17").samples()[0].card
  expect card.begun[1..] == [slot(spare_oven, 19, 39), slot(mixer, 39, 40)]
}

test "a sample can be rescued twice, and by an instrument that was repaired" {
  faults = "break oven at 4 until 25;break spare at 9"
  ended = run_bench("sample a paste;{faults}")
  sample = ended.samples()[0]
  expect sample.card.state == :finished and sample.card.begun[1] == slot(oven, 27, 47)
  expect sample.journal.count(entry => entry.event is :rescued(_)) == 2
}

test "a sample is rescued when its keeper breaks down along with its next instrument" {
  card = run_bench("sample a paste;break mixer at 9;break oven at 9").samples()[0].card
  expect card.begun[1] == slot(spare_oven, 17, 37)
}

test "when two rescues each need the other's instrument and there's room for one, one is saved" {
  lines = "instrument big can mix heat;instrument small can mix heat;"
    + "instrument mixer can stir mix;instrument oven can warm heat;"
    + "recipe p;step stir 5;wait 10 to 30;"
    + "step mix 60;wait 0 to 0;step heat 5;wait 0 to 0;step mix 100;"
    + "recipe q;step warm 5;wait 9 to 29;step heat 120;wait 0 to 0;step mix 5;"
    + "sample a p;sample b q at 1;break big at 4;break small at 4"
  ends = states(run_lab(lines, each(0..20)))
  expect ends.has(:finished) and ends.has(:spoiled)
}

// Both samples' ovens will break, and s1 will beat s2 to spare-1. A third sample uses spare-2.
const rival_rescues = "instrument mixer-1 can mix1 dry1;instrument oven-1 can heat1;"
  + "instrument mixer-2 can mix2 dry2;instrument oven-2 can heat2;instrument press can press;"
  + "instrument spare-1 can heat1 heat2;instrument spare-2 can heat2 bake;"
  + "network delays 10 to 10 seconds"

test "a refused rescue asks again before the only free slot goes by, though its limit is far off" {
  // spare-2 is taken from minute 26, so s2 has to start on it at 16.
  lines = "{rival_rescues};break oven-1 at 15;break oven-2 at 15;"
    + "recipe r1;step mix1 10;wait 2 to 30;step heat1 60;sample s1 r1;"
    + "recipe r2;step mix2 10;wait 2 to 30;step heat2 10;sample s2 r2;"
    + "recipe r3;step press 23;wait 0 to 0;step bake 60;sample s3 r3"
  expect states(run_lab(lines, each(0..20))) == [:finished, :finished, :finished]
}

test "a refused rescue asks again before its sample sets out on a route that leads nowhere" {
  // spare-2 is taken until minute 25, so s2 has to put off its drying, which is due at 15.
  lines = "{rival_rescues};break oven-1 at 12;break oven-2 at 12;"
    + "recipe r1;step mix1 10;wait 2 to 30;step dry1 5;wait 0 to 0;step heat1 60;sample s1 r1;"
    + "recipe r2;step mix2 10;wait 2 to 30;step dry2 5;wait 0 to 0;step heat2 10;sample s2 r2;"
    + "recipe r3;step bake 22;sample s3 r3"
  expect states(run_lab(lines, each(0..20))) == [:finished, :finished, :finished]
}

test "a crowd of rescues with a spare for each loses no sample" {
  set_time_limit(120s)
  (size, delay, broken_at) = each((3, 10, 15), (5, 1, 14))
  var lines = "network delays {delay} to {delay} seconds"
  for id in 1..=size {
    lines.add(";instrument mixer-{id} can mix{id};instrument oven-{id} can heat{id}")
    lines.add(";recipe r{id};step mix{id} 10;wait 2 to 5;step heat{id} 10;sample s{id} r{id}")
    lines.add(";break oven-{id} at {broken_at}")
  }

  any_heat = List.filled_by(size, at => "heat{at + 1}").join(" ")
  for id in 1..=size { lines.add(";instrument spare-{id} can {any_heat}") }
  for seed in 1..=200 {
    expect states(run_lab(lines, seed)).all(state => state == :finished)
  }
}

// The heating is missed at minute 33, and a round trip takes six minutes.
fn slow_rescue_lab(max_wait: Int) -> Text {
  "instrument o can heat;recipe p;step mix 5;wait 10 to {max_wait};step heat 20;"
    + "sample a p at 10;break o at 30;network delays 180 to 180 seconds"
}

test "a rescue that's moved too late to ask again uses its new rack's instrument" {
  lines = "instrument s can heat;instrument m can mix;instrument k can heat;"
    + "break m at 36;break s at 36 until 37"
  card = run_lab("{slow_rescue_lab(max_wait: 18)};{lines}").samples()[0].card
  expect card.begun.get(1) == slot(InstrumentId(3), 41, 61)
}

test "a rescue that asked too late uses its rack's instrument once that comes free" {
  // b has m from minute 38. It gives that back at 31, and m hears of it at 34.
  lines = "instrument s can heat;instrument m can mix heat bake;instrument x can stir;"
    + "recipe q;step stir 20;wait 0 to 0;step bake 60;sample b q at 10;break x at 31"
  card = run_lab("{slow_rescue_lab(max_wait: 14)};{lines}").samples()[0].card
  expect card.begun.get(1) == slot(InstrumentId(2), 37, 57)
}

test "a rescue whose answer was missed in a breakdown uses its rack's instrument after the repair" {
  lines =
    "instrument s can heat;instrument m can mix heat;break s at 37 until 41;break m at 37 until 40"
  card = run_lab("{slow_rescue_lab(max_wait: 18)};{lines}").samples()[0].card
  expect card.begun.get(1) == slot(InstrumentId(2), 41, 61)
}
