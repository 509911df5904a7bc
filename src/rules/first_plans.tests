// After the start or a repair, an instrument waits to hear from the others.
import server/scenarios
import /src/main { printed, with_tool }
import /src/recipe { Minute }
import /src/sample { Setback }
import /src/simulation { Simulation }
import ./helpers { run_bench, run_lab }

const two_heaters = "instrument o can heat;instrument m can mix heat;"
  + "recipe p;step mix 1;wait 2 to 600;step heat 500"

test "a first plan waits for news of an instrument that's slow to be heard" with scenarios {
  with_tool(() => {
    lines = "{two_heaters};sample a p;sample b p;network delays 20 to 20 seconds"
    expect printed(lines) == """
      a (p): finished at minute 506
           0  loaded at m
           1  booked mix on m 3-4, heat on o 6-506
           3  ran mix on m 3-4
           6  ran heat on o 6-506, after 2 minutes (limit: 2 to 600)

      b (p): finished at minute 507
           0  loaded at m
           0  booked mix on m 4-5, heat on m 7-507
           4  ran mix on m 4-5
           7  ran heat on m 7-507, after 2 minutes (limit: 2 to 600)

      At minute 507: 2 finished, 0 lost, 0 in doubt, 0 waiting.
      Rescues: 0. Messages: 4062 sent, 0 lost.
      """
  })
}

test "the first plan after a repair waits for news of each instrument" with scenarios {
  with_tool(() => {
    lines = "{two_heaters};sample a p at 10;sample b p at 10;break m at 0 until 10"
    expect printed(lines) == """
      a (p): finished at minute 515
          10  loaded at m
          10  booked mix on m 12-13, heat on o 15-515
          12  ran mix on m 12-13
          15  ran heat on o 15-515, after 2 minutes (limit: 2 to 600)

      b (p): finished at minute 516
          10  loaded at m
          10  booked mix on m 13-14, heat on m 16-516
          13  ran mix on m 13-14
          16  ran heat on m 16-516, after 2 minutes (limit: 2 to 600)

      At minute 516: 2 finished, 0 lost, 0 in doubt, 0 waiting.
      Rescues: 0. Messages: 4090 sent, 0 lost.
      """
  })
}

test "a spare that's down from the start costs two minutes, and adds no line" with scenarios {
  with_tool(() => {
    lines = "instrument m can mix;instrument o can heat;instrument s can heat;"
      + "recipe p;step mix 5;wait 10 to 30;step heat 20;sample a p;break o at 0"
    expect printed(lines) == """
      a (p): finished at minute 39
           0  loaded at m
           2  booked mix on m 4-9, heat on s 19-39
           4  ran mix on m 4-9
          19  ran heat on s 19-39, after 10 minutes (limit: 10 to 30)

      At minute 39: 1 finished, 0 lost, 0 in doubt, 0 waiting.
      Rescues: 0. Messages: 626 sent, 0 lost.
      """
  })
}

// Whether the first two samples were heated on different instruments.
fn heated_side_by_side(ended: Simulation) -> Bool {
  samples = ended.samples()
  samples[0].card.begun[1].instrument != samples[1].card.begun[1].instrument
}

test "two samples heat side by side, though an instrument's first news may be lost" {
  set_time_limit(120s)
  for seed in 1..=200 {
    expect heated_side_by_side(
      run_lab("{two_heaters};sample a p;sample b p;network loses 5%", seed)
    )
  }
}

test "a repaired instrument waits for news of one that it found broken before its own breakdown" {
  // c misses its slot on o at minute 5, and is rescued on m before that breaks down.
  earlier = "recipe q;step mix 1;wait 2 to 9;step heat 1;sample c q"
  faults = "break o at 5 until 20;break m at 15 until 30"
  ended = run_lab("{two_heaters};sample a p at 30;sample b p at 30;{earlier};{faults}")
  expect heated_side_by_side(ended)
}

fn setbacks_at(ended: Simulation, minute: Minute) -> List<Setback> {
  ended.samples()[0].journal.filter_map(entry => {
    if entry.at == minute and entry.event is :setback(setback) { setback } else { none }
  })
}

test "a repaired instrument doesn't say that it isn't answering" {
  recipe = "recipe twice;step mix 5;wait 10 to 30;step mix 5;sample a twice"
  ended = run_bench("{recipe};break oven at 0;break spare at 0;break mixer at 10 until 20")
  expect setbacks_at(ended, 20).is_empty() and ended.samples()[0].card.state == :finished
}

test "a repaired instrument doesn't call the others busy before it has heard from them" {
  faults = "break spare at 0 until 20;break oven at 10 until 20;break mixer at 10 until 20"
  ended = run_bench("sample a paste;{faults}")
  expect setbacks_at(ended, 20).is_empty() and ended.samples()[0].card.state == :finished
}
