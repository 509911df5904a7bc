// When a rescue uses the instrument that has the sample, as an answer would come too late.
import server/scenarios
import /src/fixtures { slot }
import /src/main { printed, with_tool }
import /src/recipe { InstrumentId }
import ./helpers { run_lab }

test "a rescue with no time for a round trip uses the instrument that has the sample"
    with scenarios {
  with_tool(() => {
    lines = "instrument o can heat;instrument s can heat;instrument m can mix heat;"
      + "recipe p;step mix 5;wait 10 to 14;step heat 20;sample a p at 10;"
      + "break o at 30;network delays 180 to 180 seconds"
    expect printed(lines) == """
      a (p): finished at minute 57
          10  loaded at m
          16  booked mix on m 18-23, heat on o 33-53
          18  ran mix on m 18-23
          33  missed heat on o 33-53, as o is broken
          33  RESCUED: rebooked heat on m 37-57
          37  ran heat on m 37-57, after 14 minutes (limit: 10 to 14)

      At minute 57: 1 finished, 0 lost, 0 in doubt, 0 waiting.
      Rescues: 1. Messages: 1200 sent, 0 lost.
      """
  })
}

// The heating is missed at minute 33, and a round trip takes six minutes.
fn slow_rescue_lab(max_wait: Int) -> Text {
  "instrument o can heat;recipe p;step mix 5;wait 10 to {max_wait};step heat 20;"
    + "sample a p at 10;break o at 30;network delays 180 to 180 seconds"
}

test "a rescue that's moved too late to ask again uses its new rack's instrument" {
  lines = "instrument s can heat;instrument m can mix;instrument k can heat;"
    + "break m at 36;break s at 36 until 37"
  card = run_lab("{slow_rescue_lab(max_wait: 18)};{lines}").samples()[0].card
  expect card.begun.get(1) == slot(InstrumentId(3), 41, 61)
}

test "a rescue that asked too late uses its rack's instrument once that comes free" {
  // b has m from minute 38. It gives that back at 31, and m hears of it at 34.
  lines = "instrument s can heat;instrument m can mix heat bake;instrument x can stir;"
    + "recipe q;step stir 20;wait 0 to 0;step bake 60;sample b q at 10;break x at 31"
  card = run_lab("{slow_rescue_lab(max_wait: 14)};{lines}").samples()[0].card
  expect card.begun.get(1) == slot(InstrumentId(2), 37, 57)
}

test "a rescue whose answer was missed in a breakdown uses its rack's instrument after the repair" {
  lines =
    "instrument s can heat;instrument m can mix heat;break s at 37 until 41;break m at 37 until 40"
  card = run_lab("{slow_rescue_lab(max_wait: 18)};{lines}").samples()[0].card
  expect card.begun.get(1) == slot(InstrumentId(2), 41, 61)
}

test "a rescue that sets out on its old route drops its request, though its own instrument is free"
    with scenarios {
  with_tool(() => {
    lines = "instrument o can heat;instrument w can wash;instrument s can wash;"
      + "instrument m can mix heat wash;"
      + "recipe p;step mix 5;wait 10 to 30;step heat 1;wait 0 to 0;step wash 5;sample a p at 10;"
      + "break w at 25;network delays 180 to 180 seconds"
    expect printed(lines) == """
      a (p): LOST, as wash had to start 0 to 0 minutes after heat
          10  loaded at m
          16  booked mix on m 18-23, heat on o 33-34, wash on w 34-39
          18  ran mix on m 18-23
          30  m has lost touch with w
          33  ran heat on o 33-34, after 10 minutes (limit: 10 to 30)
          33  o has lost touch with w
          34  missed wash on w 34-39, as w is broken
          34  couldn't book: s didn't confirm in time
          34  spoiled: heat ended at 34, and wash hasn't begun

      At minute 34: 0 finished, 1 lost, 0 in doubt, 0 waiting.
      Rescues: 0. Messages: 1654 sent, 0 lost.
      """
  })
}
