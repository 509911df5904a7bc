// These tests run the real main on a simulated machine.
import server/scenarios { CommandResult, run_command, write_file }
import ./fixtures { bench, lab_file }
import ./rules/helpers { mix_and_heat }

const example: Str = embed "../examples/synthesis.lab"

pub fn with_tool(scene: fn()) { scenarios.run(main, autostart: false, scene) }

// Runs a lab, and returns its whole report but for the last newline.
pub fn printed(lines: Str, seed: Int = 1) -> Text {
  result = run_command("--seed {seed}", input: lab_file(lines))
  expect result.exit_code == 0 and result.stderr == ""
  result.stdout.strip_suffix("\n") else panic("a report ends with a newline")
}

test "a sample's route is shown with its gaps" with scenarios {
  with_tool(() => {
    expect printed("{bench(rest: 3)};sample a paste") == """
      a (paste): finished at minute 45
           0  loaded at mixer
           0  booked mix on mixer 2-7, heat on oven 17-37
           2  ran mix on mixer 2-7
          17  ran heat on oven 17-37, after 10 minutes (limit: 10 to 30)
          34  booked mix on mixer 40-45
          40  ran mix on mixer 40-45, after 3 minutes (limit: at least 3)

      At minute 45: 1 finished, 0 lost, 0 in doubt, 0 waiting.
      Rescues: 0. Messages: 1084 sent, 0 lost.
      """
  })
}

test "a long gap is written like its limit, with no commas" with scenarios {
  with_tool(() => {
    slow = "recipe slow;step mix 1;wait 1061 to 2000;step mix 1;sample b slow"
    expect printed("{bench()};sample a paste;{slow}")
      .contains("after 1061 minutes (limit: 1061 to 2000)")
  })
}

test "a rescue is shown, and counted" with scenarios {
  with_tool(() => {
    expect printed("{bench(rest: 3)};sample a paste;break oven at 4") == """
      a (paste): finished at minute 45
           0  loaded at mixer
           0  booked mix on mixer 2-7, heat on oven 17-37
           2  ran mix on mixer 2-7
           6  mixer has lost touch with oven
           6  RESCUED: rebooked heat on spare 17-37
          17  ran heat on spare 17-37, after 10 minutes (limit: 10 to 30)
          34  booked mix on mixer 40-45
          40  ran mix on mixer 40-45, after 3 minutes (limit: at least 3)

      At minute 45: 1 finished, 0 lost, 0 in doubt, 0 waiting.
      Rescues: 1. Messages: 758 sent, 0 lost.
      """
  })
}

test "a rescue that finds no room names the limit in its way" with scenarios {
  with_tool(() => {
    rival = "recipe long;step heat 99;sample b long at 1"
    expect printed("{bench()};sample a paste;{rival};break oven at 9")
      .contains("11  couldn't book: no free slot to heat 10 to 30 minutes after mix\n")
  })
}

test "a loss names the limit behind it" with scenarios {
  with_tool(() => {
    expect printed("{bench()};sample a paste;break oven at 16;break spare at 1") == """
      a (paste): LOST, as heat had to start 10 to 30 minutes after mix
           0  loaded at mixer
           0  booked mix on mixer 2-7, heat on oven 17-37
           2  ran mix on mixer 2-7
          17  missed heat on oven 17-37, as oven is broken
          17  couldn't book: no instrument that can heat is answering
          37  spoiled: mix ended at 7, and heat hasn't begun

      At minute 37: 0 finished, 1 lost, 0 in doubt, 0 waiting.
      Rescues: 0. Messages: 434 sent, 0 lost.
      """
  })
}

test "the example has a rescue and a loss" with scenarios {
  with_tool(() => {
    output = run_command("", input: example).stdout
    expect output.contains("RESCUED: rebooked react on reactor-2 18-38, quench on reactor-2 38-42")
    expect output.contains("S2 (salt): LOST, as measure had to start 5 to 8 minutes after wash")
    expect output.contains("3 finished, 1 lost, 0 in doubt, 0 waiting")
  })
}

test "a seed repeats its run, and another seed gives another" with scenarios {
  with_tool(() => {
    input = lab_file("{bench()};sample a paste;network loses 40%")
    first = run_command("--seed 7", input: input)
    expect first.exit_code == 0 and run_command("--seed 7", input: input) == first
    expect run_command("--seed 8", input: input) != first
  })
}

test "a lab is read from a file, and one that can't be read exits with 2" with scenarios {
  with_tool(() => {
    input = lab_file("{bench()};sample a paste")
    write_file("bench", input)
    expect run_command("bench") == run_command("", input: input)
    expect run_command("x")
      == CommandResult { exit_code: 2, stderr: "samples: \"x\": no such file or folder\n" }
    expect run_command("", input: "\nrecipe")
      == CommandResult { exit_code: 2, stderr: "samples: line 2: expected `recipe NAME`\n" }
    write_file("binary", [u8(0xff)])
    expect run_command("binary")
      == CommandResult { exit_code: 2, stderr: "samples: the lab file isn't UTF-8\n" }
  })
}

const one_washer = "instrument mixer can mix;instrument oven can heat;instrument spare can heat;"
  + "instrument washer can wash;"
  + "recipe paste;step mix 10;wait 10 to 30;step heat 10;wait 0 to 15;step wash 5;"
  + "sample a paste;break oven at 8"

test "a rescue uses no silent instrument, even one where it has a slot" with scenarios {
  with_tool(() => {
    expect printed("{one_washer};cut washer at 5 until 100") == """
      a (paste): LOST, as heat had to start 10 to 30 minutes after mix
           0  loaded at mixer
           0  booked mix on mixer 2-12, heat on oven 22-32, wash on washer 32-37
           2  ran mix on mixer 2-12
           7  mixer has lost touch with washer
           7  couldn't book: no instrument that can wash is answering
          10  mixer has lost touch with oven
          22  missed heat on oven 22-32, as oven is broken
          42  spoiled: mix ended at 12, and heat hasn't begun

      At minute 42: 0 finished, 1 lost, 0 in doubt, 0 waiting.
      Rescues: 0. Messages: 1612 sent, 752 lost.
      """
  })
}

test "a sample isn't moved off a rack that's only cut off" with scenarios {
  with_tool(() => {
    expect printed("{one_washer};cut mixer at 5 until 100") == """
      a (paste): LOST, as heat had to start 10 to 30 minutes after mix
           0  loaded at mixer
           0  booked mix on mixer 2-12, heat on oven 22-32, wash on washer 32-37
           2  ran mix on mixer 2-12
           7  mixer has lost touch with oven
           7  couldn't book: no instrument that can heat is answering
          22  missed heat on oven 22-32, as oven is broken
          42  spoiled: mix ended at 12, and heat hasn't begun

      At minute 42: 0 finished, 1 lost, 0 in doubt, 0 waiting.
      Rescues: 0. Messages: 1612 sent, 752 lost.
      """
  })
}

// The oven breaks just as the sample is due there, and messages are lost.
fn lossy_lab(max_wait: Int, loss: Int) -> Text {
  "instrument mixer can mix;instrument oven can heat;instrument spare can heat;"
    + "recipe paste;step mix 10;wait 2 to {max_wait};step heat 10;sample a paste;"
    + "network loses {loss}%;break oven at 14"
}

test "a rescue with one minute to spare outlasts a lost message" with scenarios {
  with_tool(() => {
    expect printed(lossy_lab(max_wait: 3, loss: 20), seed: 4) == """
      a (paste): finished at minute 25
           0  loaded at mixer
           0  booked mix on mixer 2-12, heat on oven 14-24
           2  ran mix on mixer 2-12
          14  missed heat on oven 14-24, as oven is broken
          14  RESCUED: rebooked heat on spare 15-25
          15  ran heat on spare 15-25, after 3 minutes (limit: 2 to 3)

      At minute 25: 1 finished, 0 lost, 0 in doubt, 0 waiting.
      Rescues: 1. Messages: 522 sent, 100 lost.
      """
  })
}

test "a rescue gets through though half the messages are lost" with scenarios {
  with_tool(() => {
    expect printed(lossy_lab(max_wait: 5, loss: 50)) == """
      a (paste): finished at minute 26
           0  loaded at mixer
           0  booked mix on mixer 2-12, heat on oven 14-24
           2  ran mix on mixer 2-12
          14  missed heat on oven 14-24, as oven is broken
          15  RESCUED: rebooked heat on spare 16-26
          16  ran heat on spare 16-26, after 4 minutes (limit: 2 to 5)

      At minute 26: 1 finished, 0 lost, 0 in doubt, 0 waiting.
      Rescues: 1. Messages: 542 sent, 266 lost.
      """
  })
}

test "a comma between an instrument's actions is bad input" with scenarios {
  with_tool(() => {
    lines = "instrument m can mix;instrument o can heat;instrument s can heat, dry;"
      + "recipe p;step mix 5;wait 10 to 30;step heat 20;sample a p;break o at 8"
    expect run_command("", input: lab_file(lines)) == CommandResult {
      exit_code: 2,
      stderr: "samples: line 3: a comma can't come after `can`: put only spaces between actions\n",
    }
  })
}

test "a sample that's moved off a broken rack keeps its route" with scenarios {
  with_tool(() => {
    lines = "{mix_and_heat};sample a p;break m at 8"
    expect printed(lines) == """
      a (p): finished at minute 37
           0  loaded at m
           0  booked mix on m 2-7, heat on o 17-37
           2  ran mix on m 2-7
           8  moved to o's rack, as m is broken
          17  ran heat on o 17-37, after 10 minutes (limit: 10 to 30)

      At minute 37: 1 finished, 0 lost, 0 in doubt, 0 waiting.
      Rescues: 0. Messages: 182 sent, 0 lost.
      """
  })
}
