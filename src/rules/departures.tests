// When a sample leaves a stable point, and when it stays.
import server/scenarios
import /src/fixtures { bench, mixer, oven, slot }
import /src/main { printed, with_tool }
import ./helpers { mix_and_heat, run_bench, run_lab, states }

test "a sample goes through its recipe, and its next chain is booked while a step runs" {
  ended = run_bench("sample a paste")
  card = ended.samples()[0].card
  expect card.state == :finished and ended.now == 42 * 60
  expect card.begun == [slot(mixer, 2, 7), slot(oven, 17, 37), slot(mixer, 37, 42)]
}

test "a confirmed chain needs no network" {
  ended = run_bench("sample a paste;cut mixer at 3;cut oven at 3;cut spare at 3")
  expect ended.samples()[0].card.begun == [slot(mixer, 2, 7), slot(oven, 17, 37)]
}

test "a sample never starts if the network can't confirm its chain" {
  ended = run_bench("sample a paste;" + each("network loses 100%", "cut mixer at 0"))
  card = ended.samples()[0].card
  expect card.state == :resting and card.begun.is_empty() and ended.now == 24 * 3600
}

test "a sample that can't be booked is left waiting, with the reason" with scenarios {
  with_tool(() => {
    expect printed("{bench()};sample a paste;cut mixer at 0") == """
      a (paste): WAITING at a stable point, as mix wasn't booked
           0  loaded at mixer
           2  couldn't book: no instrument that can heat is answering

      At minute 1440: 0 finished, 0 lost, 0 in doubt, 1 waiting.
      Rescues: 0. Messages: 34560 sent, 23040 lost.
      """
  })
}

test "a sample isn't booked by a grant that reaches its instrument during a cut" {
  // The oven's grant is sent at minute 10, and takes five minutes.
  ended = run_bench("sample a paste;network delays 300 to 300 seconds;cut mixer at 11")
  expect ended.samples()[0].card.begun.is_empty()
}

test "samples that compete over a bad network all finish" (seed: u32) {
  samples = List.filled_by(6, id => "sample s{id} paste").join(";")
  faults = "network loses 40%;network repeats 30%;network delays 0 to 100 seconds"
  ended = run_bench("{samples};{faults}", seed)
  expect ended.samples().count(sample => sample.card.state == :finished) == 6
}

test "two samples that each need the other's instrument both finish" {
  lines = "instrument mixer can mix;instrument oven can heat;"
    + "recipe p;step mix 30;wait 0 to 0;step heat 30;wait 0 to 0;step mix 30;"
    + "recipe q;step heat 45;wait 0 to 0;step mix 20;sample a p;sample b q"
  expect states(run_lab(lines, each(0..20))) == [:finished, :finished]
}

test "a booking starts again if an instrument goes silent during it" with scenarios {
  with_tool(() => {
    lines = "{mix_and_heat};instrument s can heat;sample a p at 10;break o at 10;"
      + "network delays 180 to 180 seconds"
    expect printed(lines) == """
      a (p): finished at minute 58
          10  loaded at m
          15  couldn't book: o went silent during the booking
          21  booked mix on m 23-28, heat on s 38-58
          23  ran mix on m 23-28
          38  ran heat on s 38-58, after 10 minutes (limit: 10 to 30)

      At minute 58: 1 finished, 0 lost, 0 in doubt, 0 waiting.
      Rescues: 0. Messages: 1076 sent, 0 lost.
      """
  })
}

test "a stable sample stays put when an instrument on its route goes silent" {
  ended = run_bench("sample a paste at 9;sample b paste at 9;break spare at 0;break oven at 26")
  waiting = ended.samples()[1]
  expect waiting.journal.any(entry => entry.event == :withdrawn) and waiting.card.begun.is_empty()
}

test "a stable sample gives its slots back to book around a silent instrument" with scenarios {
  with_tool(() => {
    lines = "{mix_and_heat};instrument s can heat;sample a p;hold a at 0 until 30;break o at 25"
    expect printed(lines) == """
      a (p): finished at minute 65
           0  loaded at m
           0  on hold 0-30
          24  booked mix on m 30-35, heat on o 45-65
          27  m has lost touch with o
          27  gave its slots back, and stays at the stable point
          27  booked mix on m 30-35, heat on s 45-65
          30  ran mix on m 30-35
          45  ran heat on s 45-65, after 10 minutes (limit: 10 to 30)

      At minute 65: 1 finished, 0 lost, 0 in doubt, 0 waiting.
      Rescues: 0. Messages: 1244 sent, 0 lost.
      """
  })
}

test "a stable sample taken from a broken instrument doesn't set out on a route through it" {
  recipe = "recipe back;step heat 1;stable at least 10;step mix 5;wait 0 to 1;step heat 5"
  card = run_bench("{recipe};sample a back;break spare at 1;break oven at 13").samples()[0].card
  expect card.state == :resting and card.begun.size == 1
}

test "a stable sample stays put if the news of a breakdown comes in the minute it's to set out" {
  // In each case the second sample is due to be mixed at minute 12.
  (first, arrival, broken_at) = each(
    ("step mix 10", 0, 10),                                 // The oven's silence reaches its limit.
    ("step heat 1;stable at least 30;step mix 1", 10, 12),  // A sample is moved off the oven.
    ("step mix 1;wait 9 to 30;step heat 1", 10, 12),        // A sample misses its slot in the oven.
  )

  samples = "recipe first;{first};sample a first;sample b paste at {arrival}"
  card = run_bench("{samples};break spare at 1;break oven at {broken_at}").samples()[1].card
  expect card.state == :resting and card.begun.is_empty()
}
