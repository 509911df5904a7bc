// When a run ends, and what it waits for.
import server/scenarios
import /src/card { State }
import /src/fixtures { mixer, slot }
import /src/main { printed, with_tool }
import ./helpers { doubted, mix_and_heat, run_bench, states }

test "a lab with no samples is done at once" { expect run_bench("").now == 0 }

test "a run ends after a day if its only sample is cut off" with scenarios {
  with_tool(() => {
    lines = "{mix_and_heat};sample a p;cut m at 0"
    expect printed(lines) == """
      a (p): WAITING at a stable point, as mix wasn't booked
           0  loaded at m
           2  couldn't book: no instrument that can heat is answering

      At minute 1440: 0 finished, 0 lost, 0 in doubt, 1 waiting.
      Rescues: 0. Messages: 11520 sent, 11520 lost.
      """
  })
}

test "a run outlasts a long cut, a late arrival and a long rest" {
  lines = each(
    "sample a paste;cut mixer at 0 until 2000",
    "sample a paste at 2000",
    "recipe slow;step mix 1;stable at least 2000;step mix 1;sample a slow",
  )

  expect run_bench(lines).samples()[0].card.state == :finished
}

test "a run outlasts a long slot that can't be given back, so the next sample gets its turn" {
  recipe = "recipe long;step mix 5;wait 10 to 30;step heat 5;wait 0 to 5;step bake 2880"
  next = "instrument kiln can bake;recipe short;step bake 5;sample b short at 20"
  ended = run_bench("{recipe};sample a long;{next};cut mixer at 1;break oven at 10")
  expect states(ended) == [:spoiled, :finished]
}

test "a run outlasts a maximum gap of more than a day" {
  ended =
    run_bench("recipe slow;step heat 1;wait 5 to 3000;step mix 1;sample a slow;break mixer at 4")
  expect ended.samples()[0].card.state == :spoiled and ended.now == 3003 * 60
}

test "a long limit that was met still puts off the end of a run that leaves a sample waiting"
    with scenarios {
  with_tool(() => {
    lines = "instrument m can mix;instrument k can bake;"
      + "recipe p;step mix 2000;wait 0 to 10000;step mix 5;recipe q;step bake 5;"
      + "sample a p;sample b q;break k at 0"
    expect printed(lines) == """
      a (p): finished at minute 2007
           0  loaded at m
           0  booked mix on m 2-2002, mix on m 2002-2007
           2  ran mix on m 2-2002
        2002  ran mix on m 2002-2007, after 0 minutes (limit: 0 to 10000)

      b (q): WAITING at a stable point, as bake wasn't booked
           0  loaded at k
           0  moved to m's rack, as k is broken
           0  couldn't book: no instrument that can bake is answering

      At minute 13442: 1 finished, 0 lost, 0 in doubt, 1 waiting.
      Rescues: 0. Messages: 53768 sent, 0 lost.
      """
  })
}

test "a run waits for a late ruling on a last step, and a sample can be discarded" with scenarios {
  with_tool(() => {
    lines = "instrument bench can weigh;instrument scope-1 can look;instrument scope-2 can scan;"
      + "recipe p;step look 10;recipe q;step scan 10;sample a p;sample b q;"
      + "break scope-1 at 5;break scope-2 at 6;ruling a look happened after 2000;ruling b scan discard after 3"
    expect printed(lines) == """
      a (p): finished at minute 2005
           0  loaded at scope-1
           0  booked look on scope-1 2-12
           2  ran look on scope-1 2-12
           5  scope-1 broke down during look, so the sample is set aside for a chemist
        2005  a chemist rules that look happened, and ended at 5

      b (q): DISCARDED, as scan may have happened
           0  loaded at scope-2
           0  booked scan on scope-2 2-12
           2  ran scan on scope-2 2-12
           6  scope-2 broke down during scan, so the sample is set aside for a chemist
           9  a chemist discards the sample

      At minute 2005: 1 finished, 0 lost, 0 in doubt, 0 waiting, 1 discarded.
      Rescues: 0. Messages: 16128 sent, 0 lost.
      Rulings: 2 given, 0 unused.
      """
  })
}

test "a run gives a stable sample a day to book, however late its ruling comes" {
  (outage, state, last) =
    each(("at 4 until 5", State.finished, 5046), ("at 4", State.resting, 5004 + 1440))
  ended = run_bench("sample a paste;break mixer {outage};ruling a mix redo after 5000")
  expect ended.samples()[0].card.state == state and ended.now == last * 60
}

test "a run doesn't wait for a ruling that's unused" {
  expect run_bench("sample a paste;ruling a heat redo after 1000000").now == 42 * 60
  expect run_bench("{doubted};ruling a mix redo after 1000000").now == 20 * 60
}

test "a run waits out a hold of more than a day" with scenarios {
  with_tool(() => {
    lines = "instrument oven can heat;recipe r;step heat 20;sample S r;hold S at 0 until 3000"
    expect printed(lines) == """
      S (r): finished at minute 3020
           0  loaded at oven
           0  on hold 0-3000
        2994  booked heat on oven 3000-3020
        3000  ran heat on oven 3000-3020

      At minute 3020: 1 finished, 0 lost, 0 in doubt, 0 waiting.
      Rescues: 0. Messages: 0 sent, 0 lost.
      """
  })
}

test "a run waits out a hold even if its sample can't be booked anyway" with scenarios {
  with_tool(() => {
    lines = "instrument m can mix;recipe p;step mix 5;sample a p;hold a at 100 until 2000;"
      + "break m at 0"
    expect printed(lines) == """
      a (p): WAITING at a stable point, as mix wasn't booked
           0  loaded at m
           0  on hold 100-2000

      At minute 3440: 0 finished, 0 lost, 0 in doubt, 1 waiting.
      Rescues: 0. Messages: 0 sent, 0 lost.
      """
  })
}

test "a run gives a sample a day to book once its last hold ends" {
  hold = each("at 0 until 5000", "at 4000 until 5000")
  ended = run_bench("sample a paste;break mixer at 0;hold a {hold};hold a at 10 until 20")
  expect ended.samples()[0].card.state == :resting and ended.now == (5000 + 1440) * 60
}

test "a run waits out a hold that follows a late arrival or a late ruling" {
  lines = each(
    "sample a paste at 2000",
    "sample a paste;break mixer at 4 until 5;ruling a mix redo after 2000",
  )

  ended = run_bench("{lines};hold a at 1000 until 9000")
  expect ended.samples()[0].card.begun[0] == slot(mixer, 9000, 9005)
}

// This sample is left waiting, so the run ends a day after the last thing that was due.
const stuck = "instrument kiln can bake;break kiln at 0;recipe brick;step bake 5;sample b brick"

test "a run doesn't wait out the hold of a sample that has ended, though another is left waiting" {
  (faults, state) = each(
    ("", State.finished),
    ("break oven at 17;break spare at 17", State.spoiled),
    ("break oven at 20", State.in_doubt),
    ("break oven at 20;ruling a heat discard after 2000", State.discarded),
  )

  lines = "sample a paste;{stuck};{faults}"
  ended = run_bench("{lines};hold a at 100 until 9000")
  expect states(ended) == [state, :resting]
  expect ended.now == run_bench(lines).now
}

test "a run doesn't wait out the later hold of a sample that ends after an earlier one" {
  ended = run_bench("sample a paste;{stuck};hold a at 0 until 3000;hold a at 4000 until 9000")
  expect ended.samples()[0].card.ready() == 3040 and ended.now == (3040 + 1440) * 60
}

test "a run ends a day after a sample finishes, whatever the minute at which its hold ended" {
  until = each(1438, 1440, 2880, 3000)
  recipe = "recipe slack;step mix 5;wait 0 to 5000;step heat 5;sample a slack"
  expect run_bench("{recipe};{stuck};hold a at 0 until {until}").now == (until + 10 + 1440) * 60
}
