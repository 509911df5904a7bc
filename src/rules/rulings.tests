// Steps that may have happened, and a chemist's rulings on them.
import server/scenarios { CommandResult, run_command }
import /src/card { State }
import /src/fixtures { bench, lab_file, mixer, oven, slot, spare_oven }
import /src/main { printed, with_tool }
import /src/report
import ./helpers { doubted, run_bench }

test "a step that may have happened is left to a chemist" with scenarios {
  with_tool(() => {
    expect printed("{bench()};sample a paste;break mixer at 8;break oven at 30") == """
      a (paste): IN DOUBT, as heat may have happened
           0  loaded at mixer
           0  booked mix on mixer 2-7, heat on oven 17-37
           2  ran mix on mixer 2-7
           8  moved to oven's rack, as mixer is broken
          17  ran heat on oven 17-37, after 10 minutes (limit: 10 to 30)
          30  oven broke down during heat, so the sample is set aside for a chemist

      At minute 30: 0 finished, 0 lost, 1 in doubt, 0 waiting.
      Rescues: 0. Messages: 546 sent, 0 lost.
      """
  })
}

test "a breakdown puts a step in doubt only if it comes during the step" {
  at = each(17, 18, 36, 37)
  card = run_bench("sample a paste;break spare at 1;break oven at {at} until 900").samples()[0].card
  expect card.state == match at {
    17 => State.spoiled
    37 => :finished
    else => :in_doubt
  }
}

test "a step in doubt isn't repeated, though its instrument is repaired and a spare is free" {
  ended = run_bench("sample a paste;sample b paste at 500;break oven at 20 until 21")
  card = ended.samples()[0].card
  expect card.state == :in_doubt and card.begun == [slot(mixer, 2, 7), slot(oven, 17, 37)]
}

test "the rest of an interrupted slot is given back" {
  faults = "break oven at 20 until 21;break spare at 1"
  ended = run_bench("sample a paste;recipe dry;step heat 1;sample b dry at 22;{faults}")
  expect ended.samples()[1].card.begun == [slot(oven, 25, 26)]
}

const cooled_paste = "instrument mixer can mix;instrument oven can heat;instrument spare can heat;"
  + "instrument chiller can cool;"
  + "recipe paste;step mix 10;wait 2 to 20;step heat 20;wait 3 to 10;step cool 5;sample a paste"

test "a step that's ruled to have happened is followed by a rescue" with scenarios {
  with_tool(() => {
    lines = "{cooled_paste};break oven at 20;ruling a heat happened after 4"
    expect printed(lines) == """
      a (paste): finished at minute 31
           0  loaded at mixer
           0  booked mix on mixer 2-12, heat on oven 14-34, cool on chiller 37-42
           2  ran mix on mixer 2-12
          14  ran heat on oven 14-34, after 2 minutes (limit: 2 to 20)
          20  oven broke down during heat, so the sample is set aside for a chemist
          24  a chemist rules that heat happened, and ended at 20
          24  RESCUED: rebooked cool on chiller 26-31
          26  ran cool on chiller 26-31, after 6 minutes (limit: 3 to 10)

      At minute 31: 1 finished, 0 lost, 0 in doubt, 0 waiting, 0 discarded.
      Rescues: 1. Messages: 1364 sent, 0 lost.
      Rulings: 1 given, 0 unused.
      """
  })
}

test "a step that's ruled to be done again is rebooked in full" with scenarios {
  with_tool(() => {
    lines = "{cooled_paste};break oven at 20;ruling a heat redo after 4"
    expect printed(lines) == """
      a (paste): finished at minute 54
           0  loaded at mixer
           0  booked mix on mixer 2-12, heat on oven 14-34, cool on chiller 37-42
           2  ran mix on mixer 2-12
          14  ran heat on oven 14-34, after 2 minutes (limit: 2 to 20)
          20  oven broke down during heat, so the sample is set aside for a chemist
          24  a chemist rules that heat is to be done again
          24  RESCUED: rebooked heat on spare 26-46, cool on chiller 49-54
          26  ran heat on spare 26-46, after 14 minutes (limit: 2 to 20)
          49  ran cool on chiller 49-54, after 3 minutes (limit: 3 to 10)

      At minute 54: 1 finished, 0 lost, 0 in doubt, 0 waiting, 0 discarded.
      Rescues: 1. Messages: 2194 sent, 0 lost.
      Rulings: 1 given, 0 unused.
      """
  })
}

test "a ruling is used once, and only for its own action" with scenarios {
  with_tool(() => {
    lines = "{cooled_paste};break oven at 20;break spare at 30;ruling a cool happened after 1;ruling a heat redo after 4"
    expect printed(lines) == """
      a (paste): IN DOUBT, as heat may have happened
           0  loaded at mixer
           0  booked mix on mixer 2-12, heat on oven 14-34, cool on chiller 37-42
           2  ran mix on mixer 2-12
          14  ran heat on oven 14-34, after 2 minutes (limit: 2 to 20)
          20  oven broke down during heat, so the sample is set aside for a chemist
          24  a chemist rules that heat is to be done again
          24  RESCUED: rebooked heat on spare 26-46, cool on chiller 49-54
          26  ran heat on spare 26-46, after 14 minutes (limit: 2 to 20)
          30  spare broke down during heat, so the sample is set aside for a chemist

      At minute 30: 0 finished, 0 lost, 1 in doubt, 0 waiting, 0 discarded.
      Rescues: 1. Messages: 1330 sent, 0 lost.
      Rulings: 1 given, 1 unused.
      """
  })
}

test "rulings on one action are used in the order written, and a stable sample books as usual"
    with scenarios {
  with_tool(() => {
    lines = "instrument mixer can mix;instrument oven can heat;"
      + "recipe paste;step mix 10;stable at least 30;step heat 20;sample a paste;"
      + "break mixer at 5 until 8;break mixer at 20;ruling a mix redo after 5;ruling a mix happened after 0"
    expect printed(lines) == """
      a (paste): finished at minute 70
           0  loaded at mixer
           0  booked mix on mixer 2-12
           2  ran mix on mixer 2-12
           5  mixer broke down during mix, so the sample is set aside for a chemist
          10  a chemist rules that mix is to be done again
          10  booked mix on mixer 12-22
          12  ran mix on mixer 12-22
          20  mixer broke down during mix, so the sample is set aside for a chemist
          20  a chemist rules that mix happened, and ended at 20
          44  booked heat on oven 50-70
          50  ran heat on oven 50-70, after 30 minutes (limit: at least 30)

      At minute 70: 1 finished, 0 lost, 0 in doubt, 0 waiting, 0 discarded.
      Rescues: 0. Messages: 350 sent, 0 lost.
      Rulings: 2 given, 0 unused.
      """
  })
}

test "a ruling names an action, so it serves whichever step of that action is in doubt" {
  ended = run_bench("sample a paste;break mixer at 39 until 40;ruling a mix redo after 1")
  expect ended.samples()[0].card.begun
    == [slot(mixer, 2, 7), slot(oven, 17, 37), slot(mixer, 42, 47)]
}

test "a redo can use the last minute of the limit, but no more" {
  // The limit is minute 37.
  after = each(16, 17, 18)
  ended = run_bench("{doubted};ruling a heat redo after {after}")
  card = ended.samples()[0].card
  expect card.begun.get(1) == if after == 16 { slot(spare_oven, 37, 57) } else { none }
  expect if after == 16 {
    card.state == :finished
  } else {
    card.state == :spoiled and ended.now == (20 + after) * 60
  }
}

test "a redo at the limit from the step before is too late" with scenarios {
  with_tool(() => {
    lines = "{cooled_paste};break oven at 30;ruling a heat redo after 2"
    expect printed(lines) == """
      a (paste): LOST, as heat had to start 2 to 20 minutes after mix
           0  loaded at mixer
           0  booked mix on mixer 2-12, heat on oven 14-34, cool on chiller 37-42
           2  ran mix on mixer 2-12
          14  ran heat on oven 14-34, after 2 minutes (limit: 2 to 20)
          30  oven broke down during heat, so the sample is set aside for a chemist
          32  a chemist rules that heat is to be done again
          32  spoiled: mix ended at 12, and heat hasn't begun

      At minute 32: 0 finished, 1 lost, 0 in doubt, 0 waiting, 0 discarded.
      Rescues: 0. Messages: 1518 sent, 0 lost.
      Rulings: 1 given, 0 unused.
      """
  })
}

test "a ruling that comes after the limit spoils the sample in its minute" with scenarios {
  with_tool(() => {
    lines = "{cooled_paste};break oven at 20;ruling a heat happened after 15"
    expect printed(lines) == """
      a (paste): LOST, as cool had to start 3 to 10 minutes after heat
           0  loaded at mixer
           0  booked mix on mixer 2-12, heat on oven 14-34, cool on chiller 37-42
           2  ran mix on mixer 2-12
          14  ran heat on oven 14-34, after 2 minutes (limit: 2 to 20)
          20  oven broke down during heat, so the sample is set aside for a chemist
          35  a chemist rules that heat happened, and ended at 20
          35  spoiled: heat ended at 20, and cool hasn't begun

      At minute 35: 0 finished, 1 lost, 0 in doubt, 0 waiting, 0 discarded.
      Rescues: 0. Messages: 1506 sent, 0 lost.
      Rulings: 1 given, 0 unused.
      """
  })
}

test "a sample that's discarded after its limit isn't called lost" {
  ended = run_bench("{doubted};ruling a heat discard after 99")
  expect ended.samples()[0].card.state == :discarded and ended.now == 119 * 60
}

test "a sample that's ruled on in time still spoils at its limit if no rescue comes" {
  ended = run_bench("{doubted};break spare at 1;ruling a heat redo after 1")
  expect ended.samples()[0].card.state == :spoiled and ended.now == 37 * 60
}

test "a redo's gap counts from the breakdown, if the step before was ruled to have happened" {
  rulings = "ruling a mix happened after 0;ruling a heat redo after 15"
  ended = run_bench("{doubted};break mixer at 4 until 5;{rulings}")
  expect report.describe(ended).contains("35  spoiled: mix ended at 4, and heat hasn't begun")
}

test "the chemist puts samples last on the rack, after that minute's arrivals and in their order" {
  // b is put in doubt before a is, and the mixer is repaired in the minute of the rulings.
  samples = "recipe dry;step heat 50;sample a dry at 1;sample b dry;sample c paste at 30"
  faults = "break mixer at 0 until 30;break oven at 10;break spare at 20"
  rulings = "ruling b heat redo after 20;ruling a heat redo after 10"
  ended = run_bench("{samples};{faults};{rulings}")
  expect ended.instruments[0].rack.map(sample => Int(sample.card.sample)) == [2, 0, 1]
}

test "if nothing works, the chemist uses the first rack, and the robot takes it from there" {
  faults = "break mixer at 18;break spare at 18 until 25"
  sample = run_bench("{doubted};{faults};ruling a heat redo after 2").samples()[0]
  expect sample.journal
      .filter(entry => entry.event is :moved(_, _))
      .map(entry => (entry.at, entry.event))
    == [(25, :moved(mixer, spare_oven))]
  expect sample.card.begun[1].instrument == spare_oven
}

test "a ruling on an action that the recipe lacks is bad input" with scenarios {
  with_tool(() => {
    expect run_command("", input: lab_file("{cooled_paste};ruling a dry redo after 4"))
      == CommandResult { exit_code: 2, stderr: "samples: line 12: recipe paste has no step dry\n" }
  })
}
