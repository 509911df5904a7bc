// A sample goes on from another rack when its own instrument breaks down.
import server/scenarios
import /src/fixtures { mixer, oven, slot }
import /src/main { printed, with_tool }
import ./helpers { mix_and_heat, run_bench }

test "a sample that's moved off a broken rack keeps its route" with scenarios {
  with_tool(() => {
    lines = "{mix_and_heat};sample a p;break m at 8"
    expect printed(lines) == """
      a (p): finished at minute 37
           0  loaded at m
           0  booked mix on m 2-7, heat on o 17-37
           2  ran mix on m 2-7
           8  moved to o's rack, as m is broken
          17  ran heat on o 17-37, after 10 minutes (limit: 10 to 30)

      At minute 37: 1 finished, 0 lost, 0 in doubt, 0 waiting.
      Rescues: 0. Messages: 182 sent, 0 lost.
      """
  })
}

test "a sample resting on a broken instrument carries on, and books from another" {
  ended = run_bench("sample a paste;break mixer at 8 until 60")
  card = ended.samples()[0].card
  expect card.state == :finished and card.begun[1..] == [slot(oven, 17, 37), slot(mixer, 62, 67)]
}
