// What a hold delays, what it doesn't, and when it's named as a reason.
import server/scenarios { CommandResult, run_command }
import /src/card { State }
import /src/fixtures { lab_file, mixer, oven, slot, spare_oven }
import /src/main { printed, with_tool }
import ./helpers { mix_and_heat, run_bench }

const dose_and_heat = "instrument disp can dose;instrument oven can heat;"
  + "recipe r;step dose 5;wait 10 to 30;step heat 20"

test "a sample on hold starts in the very minute that the hold ends" with scenarios {
  with_tool(() => {
    lines = "{dose_and_heat};sample S r;hold S at 0 until 30"
    expect printed(lines) == """
      S (r): finished at minute 65
           0  loaded at disp
           0  on hold 0-30
          24  booked dose on disp 30-35, heat on oven 45-65
          30  ran dose on disp 30-35
          45  ran heat on oven 45-65, after 10 minutes (limit: 10 to 30)

      At minute 65: 1 finished, 0 lost, 0 in doubt, 0 waiting.
      Rescues: 0. Messages: 522 sent, 0 lost.
      """
  })
}

test "a step that's running goes on through a hold, and the next one waits" with scenarios {
  with_tool(() => {
    lines =
      "instrument disp can dose;instrument oven can heat;recipe r;step dose 20;stable;step heat 10;"
        + "sample S r;hold S at 5 until 45"
    expect printed(lines) == """
      S (r): finished at minute 55
           0  loaded at disp
           0  on hold 5-45
           0  booked dose on disp 2-22
           2  ran dose on disp 2-22
          39  booked heat on oven 45-55
          45  ran heat on oven 45-55

      At minute 55: 1 finished, 0 lost, 0 in doubt, 0 waiting.
      Rescues: 0. Messages: 442 sent, 0 lost.
      """
  })
}

test "a sample goes ahead of one that's on hold on its rack" with scenarios {
  with_tool(() => {
    lines = "{dose_and_heat};sample A r;sample B r;hold A at 0 until 60"
    expect printed(lines) == """
      A (r): finished at minute 95
           0  loaded at disp
           0  on hold 0-60
          54  booked dose on disp 60-65, heat on oven 75-95
          60  ran dose on disp 60-65
          75  ran heat on oven 75-95, after 10 minutes (limit: 10 to 30)

      B (r): finished at minute 37
           0  loaded at disp
           0  booked dose on disp 2-7, heat on oven 17-37
           2  ran dose on disp 2-7
          17  ran heat on oven 17-37, after 10 minutes (limit: 10 to 30)

      At minute 95: 2 finished, 0 lost, 0 in doubt, 0 waiting.
      Rescues: 0. Messages: 764 sent, 0 lost.
      """
  })
}

test "holds may overlap, come in any order or delay nothing, and each is shown" with scenarios {
  with_tool(() => {
    lines = "{dose_and_heat};sample S r at 10;hold S at 20 until 40;hold S at 5 until 25;hold S at 500 until 9000"
    expect printed(lines) == """
      S (r): finished at minute 75
          10  loaded at disp
          10  on hold 20-40
          10  on hold 5-25
          10  on hold 500-9000
          34  booked dose on disp 40-45, heat on oven 55-75
          40  ran dose on disp 40-45
          55  ran heat on oven 55-75, after 10 minutes (limit: 10 to 30)

      At minute 75: 1 finished, 0 lost, 0 in doubt, 0 waiting.
      Rescues: 0. Messages: 602 sent, 0 lost.
      """
  })
}

test "a sample on hold is still ruled on" with scenarios {
  with_tool(() => {
    lines = "instrument oven-1 can heat;instrument oven-2 can heat;recipe r;step heat 20;"
      + "sample S r;break oven-1 at 10;ruling S heat redo after 5;hold S at 8 until 40"
    expect printed(lines) == """
      S (r): finished at minute 60
           0  loaded at oven-1
           0  on hold 8-40
           0  booked heat on oven-1 2-22
           2  ran heat on oven-1 2-22
          10  oven-1 broke down during heat, so the sample is set aside for a chemist
          15  a chemist rules that heat is to be done again
          34  booked heat on oven-2 40-60
          40  ran heat on oven-2 40-60

      At minute 60: 1 finished, 0 lost, 0 in doubt, 0 waiting, 0 discarded.
      Rescues: 0. Messages: 280 sent, 0 lost.
      Rulings: 1 given, 0 unused.
      """
  })
}

test "a sample on hold is moved off a broken rack, and takes its holds along" {
  ended = run_bench("sample a paste;hold a at 0 until 50;break mixer at 5 until 10")
  sample = ended.samples()[0]
  expect sample.journal[2].at == 5 and sample.journal[2].event == :moved(mixer, oven)
  expect sample.card.begun[0] == slot(mixer, 50, 55)
}

test "a rescue waits for a hold to end, if its limit allows" {
  // The heating is missed at minute 17, and its limit is minute 37.
  until = each(37, 38)
  ended = run_bench("sample a paste;break oven at 17;hold a at 18 until {until}")
  card = ended.samples()[0].card
  expect card.begun.get(1) == if until == 37 { slot(spare_oven, 37, 57) } else { none }
  expect card.state == if until == 37 { State.finished } else { :spoiled }
}

test "a hold is named when it's all that keeps a sample from being rescued" with scenarios {
  with_tool(() => {
    lines = "{mix_and_heat};instrument s can heat;sample a p;hold a at 18 until 60;break o at 17"
    expect printed(lines) == """
      a (p): LOST, as heat had to start 10 to 30 minutes after mix
           0  loaded at m
           0  on hold 18-60
           0  booked mix on m 2-7, heat on o 17-37
           2  ran mix on m 2-7
          17  missed heat on o 17-37, as o is broken
          17  couldn't book: a hold leaves no time to heat 10 to 30 minutes after mix
          37  spoiled: mix ended at 7, and heat hasn't begun

      At minute 37: 0 finished, 1 lost, 0 in doubt, 0 waiting.
      Rescues: 0. Messages: 730 sent, 0 lost.
      """
  })
}

test "a hold isn't named if the step would have no free slot without it" with scenarios {
  with_tool(() => {
    lines = "{mix_and_heat};instrument s can heat bake;recipe q;step bake 60;sample a p;sample b q;"
      + "hold a at 18 until 60;break o at 17"
    expect printed(lines) == """
      a (p): LOST, as heat had to start 10 to 30 minutes after mix
           0  loaded at m
           0  on hold 18-60
           0  booked mix on m 2-7, heat on o 17-37
           2  ran mix on m 2-7
          17  missed heat on o 17-37, as o is broken
          17  couldn't book: no free slot to heat 10 to 30 minutes after mix
          37  spoiled: mix ended at 7, and heat hasn't begun

      b (q): finished at minute 62
           0  loaded at s
           0  booked bake on s 2-62
           2  ran bake on s 2-62

      At minute 62: 1 finished, 1 lost, 0 in doubt, 0 waiting.
      Rescues: 0. Messages: 1130 sent, 0 lost.
      """
  })
}

test "a hold that's in the way of a later step is named with that step" with scenarios {
  with_tool(() => {
    lines = "{mix_and_heat};wait 0 to 5;step wash 5;instrument s can heat;instrument w can wash;"
      + "sample a p;hold a at 38 until 90;break o at 17"
    expect printed(lines) == """
      a (p): LOST, as heat had to start 10 to 30 minutes after mix
           0  loaded at m
           0  on hold 38-90
           0  booked mix on m 2-7, heat on o 17-37, wash on w 37-42
           2  ran mix on m 2-7
          17  missed heat on o 17-37, as o is broken
          17  couldn't book: a hold leaves no time to wash 0 to 5 minutes after heat
          37  spoiled: mix ended at 7, and heat hasn't begun

      At minute 37: 0 finished, 1 lost, 0 in doubt, 0 waiting.
      Rescues: 0. Messages: 1542 sent, 0 lost.
      """
  })
}

test "a hold above its sample, or one that lasts no time, is bad input" with scenarios {
  (lines, complaint) = each(
    ("hold S at 0 until 30;sample S r", "line 7: there's no sample S above this line"),
    ("sample S r;hold S at 30 until 30", "line 8: `until` has to be later than `at`"),
  )

  with_tool(() => {
    expect run_command("", input: lab_file("{dose_and_heat};{lines}"))
      == CommandResult { exit_code: 2, stderr: "samples: {complaint}\n" }
  })
}
