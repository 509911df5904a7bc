// How a sample that's under way is rescued after a breakdown, or lost.
import server/scenarios
import /src/fixtures { bench, mixer, oven, slot, spare_oven }
import /src/main { printed, with_tool }
import ./helpers { run_bench }

test "a rescue is shown, and counted" with scenarios {
  with_tool(() => {
    expect printed("{bench(rest: 3)};sample a paste;break oven at 4") == """
      a (paste): finished at minute 45
           0  loaded at mixer
           0  booked mix on mixer 2-7, heat on oven 17-37
           2  ran mix on mixer 2-7
           6  mixer has lost touch with oven
           6  RESCUED: rebooked heat on spare 17-37
          17  ran heat on spare 17-37, after 10 minutes (limit: 10 to 30)
          34  booked mix on mixer 40-45
          40  ran mix on mixer 40-45, after 3 minutes (limit: at least 3)

      At minute 45: 1 finished, 0 lost, 0 in doubt, 0 waiting.
      Rescues: 1. Messages: 758 sent, 0 lost.
      """
  })
}

test "a breakdown too late for silence to show is found at the door, and the sample rescued" {
  card = run_bench("sample a paste;break oven at 17").samples()[0].card
  expect card.state == :finished and card.begun[1] == slot(spare_oven, 19, 39)
}

test "a rescue uses the last minute of a limit, but no more" {
  max = each(10, 11)
  recipe = "recipe tight;step mix 5;wait 10 to {max};step heat 20"
  card = run_bench("{recipe};sample a tight;break oven at 17").samples()[0].card
  expect card.begun.get(1) == if max == 11 { slot(spare_oven, 18, 38) } else { none }
}

test "a rescue that's granted in time stands, though the old slot is missed in the meantime" {
  // The spare is asked at minute 19, the oven's slot is missed at 20, and the grant comes at 21.
  recipe = "recipe tight;step mix 5;wait 10 to 11;step heat 20;sample a tight"
  card = run_bench("{recipe};network delays 60 to 60 seconds;break oven at 16").samples()[0].card
  expect card.begun.get(1) == slot(spare_oven, 21, 41)
}

test "a rescue rebooks every remaining step of the chain" {
  recipe = "recipe three;step mix 5;wait 10 to 30;step heat 20;wait 0 to 0;step mix 1"
  card = run_bench("{recipe};sample a three;break oven at 17").samples()[0].card
  expect card.begun[1..] == [slot(spare_oven, 19, 39), slot(mixer, 39, 40)]
}

test "a sample can be rescued twice, and by an instrument that was repaired" {
  faults = "break oven at 4 until 25;break spare at 9"
  ended = run_bench("sample a paste;{faults}")
  sample = ended.samples()[0]
  expect sample.card.state == :finished and sample.card.begun[1] == slot(oven, 27, 47)
  expect sample.journal.count(entry => entry.event is :rescued(_)) == 2
}

test "a sample is rescued when its keeper breaks down along with its next instrument" {
  card = run_bench("sample a paste;break mixer at 9;break oven at 9").samples()[0].card
  expect card.begun[1] == slot(spare_oven, 17, 37)
}

// The oven breaks just as the sample is due there, and messages are lost.
fn lossy_lab(max_wait: Int, loss: Int) -> Text {
  "instrument mixer can mix;instrument oven can heat;instrument spare can heat;"
    + "recipe paste;step mix 10;wait 2 to {max_wait};step heat 10;sample a paste;"
    + "network loses {loss}%;break oven at 14"
}

test "a rescue with one minute to spare outlasts a lost message" with scenarios {
  with_tool(() => {
    expect printed(lossy_lab(max_wait: 3, loss: 20), seed: 4) == """
      a (paste): finished at minute 25
           0  loaded at mixer
           0  booked mix on mixer 2-12, heat on oven 14-24
           2  ran mix on mixer 2-12
          14  missed heat on oven 14-24, as oven is broken
          14  RESCUED: rebooked heat on spare 15-25
          15  ran heat on spare 15-25, after 3 minutes (limit: 2 to 3)

      At minute 25: 1 finished, 0 lost, 0 in doubt, 0 waiting.
      Rescues: 1. Messages: 522 sent, 100 lost.
      """
  })
}

test "a rescue gets through though half the messages are lost" with scenarios {
  with_tool(() => {
    expect printed(lossy_lab(max_wait: 5, loss: 50)) == """
      a (paste): finished at minute 26
           0  loaded at mixer
           0  booked mix on mixer 2-12, heat on oven 14-24
           2  ran mix on mixer 2-12
          14  missed heat on oven 14-24, as oven is broken
          15  RESCUED: rebooked heat on spare 16-26
          16  ran heat on spare 16-26, after 4 minutes (limit: 2 to 5)

      At minute 26: 1 finished, 0 lost, 0 in doubt, 0 waiting.
      Rescues: 1. Messages: 542 sent, 266 lost.
      """
  })
}

test "a rescue that finds no room names the limit in its way" with scenarios {
  with_tool(() => {
    rival = "recipe long;step heat 99;sample b long at 1"
    expect printed("{bench()};sample a paste;{rival};break oven at 9")
      .contains("11  couldn't book: no free slot to heat 10 to 30 minutes after mix\n")
  })
}

test "a loss names the limit behind it" with scenarios {
  with_tool(() => {
    expect printed("{bench()};sample a paste;break oven at 16;break spare at 1") == """
      a (paste): LOST, as heat had to start 10 to 30 minutes after mix
           0  loaded at mixer
           0  booked mix on mixer 2-7, heat on oven 17-37
           2  ran mix on mixer 2-7
          17  missed heat on oven 17-37, as oven is broken
          17  couldn't book: no instrument that can heat is answering
          37  spoiled: mix ended at 7, and heat hasn't begun

      At minute 37: 0 finished, 1 lost, 0 in doubt, 0 waiting.
      Rescues: 0. Messages: 434 sent, 0 lost.
      """
  })
}

test "a sample still spoils on time while every instrument is broken" {
  ended = run_bench("sample a paste;break mixer at 8;break oven at 8;break spare at 8")
  expect ended.samples()[0].card.state == :spoiled and ended.now == 37 * 60
}

const one_washer = "instrument mixer can mix;instrument oven can heat;instrument spare can heat;"
  + "instrument washer can wash;"
  + "recipe paste;step mix 10;wait 10 to 30;step heat 10;wait 0 to 15;step wash 5;"
  + "sample a paste;break oven at 8"

test "a rescue uses no silent instrument, even one where it has a slot" with scenarios {
  with_tool(() => {
    expect printed("{one_washer};cut washer at 5 until 100") == """
      a (paste): LOST, as heat had to start 10 to 30 minutes after mix
           0  loaded at mixer
           0  booked mix on mixer 2-12, heat on oven 22-32, wash on washer 32-37
           2  ran mix on mixer 2-12
           7  mixer has lost touch with washer
           7  couldn't book: no instrument that can wash is answering
          10  mixer has lost touch with oven
          22  missed heat on oven 22-32, as oven is broken
          42  spoiled: mix ended at 12, and heat hasn't begun

      At minute 42: 0 finished, 1 lost, 0 in doubt, 0 waiting.
      Rescues: 0. Messages: 1612 sent, 752 lost.
      """
  })
}

test "a sample isn't moved off a rack that's only cut off" with scenarios {
  with_tool(() => {
    expect printed("{one_washer};cut mixer at 5 until 100") == """
      a (paste): LOST, as heat had to start 10 to 30 minutes after mix
           0  loaded at mixer
           0  booked mix on mixer 2-12, heat on oven 22-32, wash on washer 32-37
           2  ran mix on mixer 2-12
           7  mixer has lost touch with oven
           7  couldn't book: no instrument that can heat is answering
          22  missed heat on oven 22-32, as oven is broken
          42  spoiled: mix ended at 12, and heat hasn't begun

      At minute 42: 0 finished, 1 lost, 0 in doubt, 0 waiting.
      Rescues: 0. Messages: 1612 sent, 752 lost.
      """
  })
}
