// Rescues that compete for the same instruments.
import server/scenarios
import /src/main { printed, with_tool }
import ./helpers { run_lab, states }

const two_rescues = "instrument mixer-1 can mix1;instrument oven-1 can heat1;"
  + "instrument mixer-2 can mix2;instrument oven-2 can heat2;instrument spare-1 can heat1 heat2;"
  + "recipe r1;step mix1 10;wait 2 to 3;step heat1 10;sample s1 r1;"
  + "recipe r2;step mix2 10;wait 2 to 3;step heat2 10;sample s2 r2;"
  + "network delays 10 to 10 seconds;break oven-1 at 15;break oven-2 at 15"

test "a rescue that one spare refuses asks another in time" with scenarios {
  with_tool(() => {
    lines = "{two_rescues};instrument spare-2 can heat1 heat2"
    expect printed(lines, seed: each(1..=200)) == """
      s1 (r1): finished at minute 26
           0  loaded at mixer-1
           0  booked mix1 on mixer-1 3-13, heat1 on oven-1 15-25
           3  ran mix1 on mixer-1 3-13
          15  missed heat1 on oven-1 15-25, as oven-1 is broken
          15  RESCUED: rebooked heat1 on spare-1 16-26
          16  ran heat1 on spare-1 16-26, after 3 minutes (limit: 2 to 3)

      s2 (r2): finished at minute 26
           0  loaded at mixer-2
           0  booked mix2 on mixer-2 3-13, heat2 on oven-2 15-25
           3  ran mix2 on mixer-2 3-13
          15  missed heat2 on oven-2 15-25, as oven-2 is broken
          15  couldn't book: spare-1 had promised the time to another sample
          15  RESCUED: rebooked heat2 on spare-2 16-26
          16  ran heat2 on spare-2 16-26, after 3 minutes (limit: 2 to 3)

      At minute 26: 2 finished, 0 lost, 0 in doubt, 0 waiting.
      Rescues: 2. Messages: 2714 sent, 0 lost.
      """
  })
}

test "a rescue never takes a slot that's promised to another sample" with scenarios {
  with_tool(() => {
    expect printed(two_rescues, seed: 3) == """
      s1 (r1): finished at minute 26
           0  loaded at mixer-1
           0  booked mix1 on mixer-1 3-13, heat1 on oven-1 15-25
           3  ran mix1 on mixer-1 3-13
          15  missed heat1 on oven-1 15-25, as oven-1 is broken
          15  RESCUED: rebooked heat1 on spare-1 16-26
          16  ran heat1 on spare-1 16-26, after 3 minutes (limit: 2 to 3)

      s2 (r2): LOST, as heat2 had to start 2 to 3 minutes after mix2
           0  loaded at mixer-2
           0  booked mix2 on mixer-2 3-13, heat2 on oven-2 15-25
           3  ran mix2 on mixer-2 3-13
          15  missed heat2 on oven-2 15-25, as oven-2 is broken
          15  couldn't book: spare-1 had promised the time to another sample
          15  couldn't book: no free slot to heat2 2 to 3 minutes after mix2
          16  spoiled: mix2 ended at 13, and heat2 hasn't begun

      At minute 26: 1 finished, 1 lost, 0 in doubt, 0 waiting.
      Rescues: 1. Messages: 1754 sent, 0 lost.
      """
  })
}

test "when two rescues each need the other's instrument and there's room for one, one is saved" {
  lines = "instrument big can mix heat;instrument small can mix heat;"
    + "instrument mixer can stir mix;instrument oven can warm heat;"
    + "recipe p;step stir 5;wait 10 to 30;"
    + "step mix 60;wait 0 to 0;step heat 5;wait 0 to 0;step mix 100;"
    + "recipe q;step warm 5;wait 9 to 29;step heat 120;wait 0 to 0;step mix 5;"
    + "sample a p;sample b q at 1;break big at 4;break small at 4"
  ends = states(run_lab(lines, each(0..20)))
  expect ends.has(:finished) and ends.has(:spoiled)
}

// Both samples' ovens will break, and s1 will beat s2 to spare-1. A third sample uses spare-2.
const rival_rescues = "instrument mixer-1 can mix1 dry1;instrument oven-1 can heat1;"
  + "instrument mixer-2 can mix2 dry2;instrument oven-2 can heat2;instrument press can press;"
  + "instrument spare-1 can heat1 heat2;instrument spare-2 can heat2 bake;"
  + "network delays 10 to 10 seconds"

test "a refused rescue asks again before the only free slot goes by, though its limit is far off" {
  // spare-2 is taken from minute 26, so s2 has to start on it at 16.
  lines = "{rival_rescues};break oven-1 at 15;break oven-2 at 15;"
    + "recipe r1;step mix1 10;wait 2 to 30;step heat1 60;sample s1 r1;"
    + "recipe r2;step mix2 10;wait 2 to 30;step heat2 10;sample s2 r2;"
    + "recipe r3;step press 23;wait 0 to 0;step bake 60;sample s3 r3"
  expect states(run_lab(lines, each(0..20))) == [:finished, :finished, :finished]
}

test "a refused rescue asks again before its sample sets out on a route that leads nowhere" {
  // spare-2 is taken until minute 25, so s2 has to put off its drying, which is due at 15.
  lines = "{rival_rescues};break oven-1 at 12;break oven-2 at 12;"
    + "recipe r1;step mix1 10;wait 2 to 30;step dry1 5;wait 0 to 0;step heat1 60;sample s1 r1;"
    + "recipe r2;step mix2 10;wait 2 to 30;step dry2 5;wait 0 to 0;step heat2 10;sample s2 r2;"
    + "recipe r3;step bake 22;sample s3 r3"
  expect states(run_lab(lines, each(0..20))) == [:finished, :finished, :finished]
}

test "a crowd of rescues with a spare for each loses no sample" {
  set_time_limit(120s)
  (size, delay, broken_at) = each((3, 10, 15), (5, 1, 14))
  var lines = "network delays {delay} to {delay} seconds"
  for id in 1..=size {
    lines.add(";instrument mixer-{id} can mix{id};instrument oven-{id} can heat{id}")
    lines.add(";recipe r{id};step mix{id} 10;wait 2 to 5;step heat{id} 10;sample s{id} r{id}")
    lines.add(";break oven-{id} at {broken_at}")
  }

  any_heat = List.filled_by(size, at => "heat{at + 1}").join(" ")
  for id in 1..=size { lines.add(";instrument spare-{id} can {any_heat}") }
  for seed in 1..=200 {
    expect states(run_lab(lines, seed)).all(state => state == :finished)
  }
}
