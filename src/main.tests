// These tests run the real main on a simulated machine. The rules' own tests are in src/rules/.
import server/scenarios { CommandResult, run_command, write_file }
import ./fixtures { bench, lab_file }

const readme: Str = embed "../README.md"
const readme_lab: Str = embed "../examples/rescue.lab"
const synthesis_lab: Str = embed "../examples/synthesis.lab"

pub fn with_tool(scene: fn()) { scenarios.run(main, autostart: false, scene) }

// Runs a lab, and returns its whole report but for the last newline.
pub fn printed(lines: Str, seed: Int = 1) -> Text {
  result = run_command("--seed {seed}", input: lab_file(lines))
  expect result.exit_code == 0 and result.stderr == ""
  result.stdout.strip_suffix("\n") else panic("a report ends with a newline")
}

test "a sample's route is shown with its gaps" with scenarios {
  with_tool(() => {
    expect printed("{bench(rest: 3)};sample a paste") == """
      a (paste): finished at minute 45
           0  loaded at mixer
           0  booked mix on mixer 2-7, heat on oven 17-37
           2  ran mix on mixer 2-7
          17  ran heat on oven 17-37, after 10 minutes (limit: 10 to 30)
          34  booked mix on mixer 40-45
          40  ran mix on mixer 40-45, after 3 minutes (limit: at least 3)

      At minute 45: 1 finished, 0 lost, 0 in doubt, 0 waiting.
      Rescues: 0. Messages: 1084 sent, 0 lost.
      """
  })
}

test "a long gap is written like its limit, with no commas" with scenarios {
  with_tool(() => {
    slow = "recipe slow;step mix 1;wait 1061 to 2000;step mix 1;sample b slow"
    expect printed("{bench()};sample a paste;{slow}")
      .contains("after 1061 minutes (limit: 1061 to 2000)")
  })
}

// The text as a whole block of README.md.
fn as_block(text: Str) -> Text {
  lines = text.trim_end().lines().map(line => if line.is_empty() { "" } else { "    {line}" })
  "\n\n{lines.join("\n")}\n\n"
}

test "README.md shows its lab in full, and the whole report that it prints" with scenarios {
  with_tool(() => {
    expect readme.contains(as_block(readme_lab))
    expect readme.contains(as_block(printed(readme_lab)))
  })
}

test "the synthesis example has a rescue and a loss" with scenarios {
  with_tool(() => {
    output = run_command("", input: synthesis_lab).stdout
    expect output.contains("RESCUED: rebooked react on reactor-2 18-38, quench on reactor-2 38-42")
    expect output.contains("S2 (salt): LOST, as measure had to start 5 to 8 minutes after wash")
    expect output.contains("3 finished, 1 lost, 0 in doubt, 0 waiting")
  })
}

test "a seed repeats its run, and another seed gives another" with scenarios {
  with_tool(() => {
    input = lab_file("{bench()};sample a paste;network loses 40%")
    first = run_command("--seed 7", input: input)
    expect first.exit_code == 0 and run_command("--seed 7", input: input) == first
    expect run_command("--seed 8", input: input) != first
  })
}

test "a lab is read from a file, and one that can't be read exits with 2" with scenarios {
  with_tool(() => {
    input = lab_file("{bench()};sample a paste")
    write_file("bench", input)
    expect run_command("bench") == run_command("", input: input)
    expect run_command("x")
      == CommandResult { exit_code: 2, stderr: "samples: \"x\": no such file or folder\n" }
    expect run_command("", input: "\nrecipe")
      == CommandResult { exit_code: 2, stderr: "samples: line 2: expected `recipe NAME`\n" }
    write_file("binary", [u8(0xff)])
    expect run_command("binary")
      == CommandResult { exit_code: 2, stderr: "samples: the lab file isn't UTF-8\n" }
  })
}

test "a comma between an instrument's actions is bad input" with scenarios {
  with_tool(() => {
    lines = "instrument m can mix;instrument o can heat;instrument s can heat, dry;"
      + "recipe p;step mix 5;wait 10 to 30;step heat 20;sample a p;break o at 8"
    expect run_command("", input: lab_file(lines)) == CommandResult {
      exit_code: 2,
      stderr: "samples: line 3: a comma can't come after `can`: put only spaces between actions\n",
    }
  })
}
