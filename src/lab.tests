import ./fixtures { lab_file, mix_heat_mix, mixer, oven }

const every_kind_of_line = """
  instrument mixer can mix  # A comment.
  instrument oven can heat dry

  recipe paste
    step mix 5
    wait 10 to 30
    step heat 20
    stable
    step mix 5

  recipe slow
    step mix 1
    stable at least 90
    step dry 1

  instrument spare can heat
  sample a paste
  sample b slow at 7
  network loses 20%
  network repeats 5%
  network delays 2 to 9 seconds
  break oven at 12
  cut mixer at 3 until 8
  ruling b dry redo after 4
  hold b at 20 until 40
  hold b at 5 until 25
  """

test "every kind of line is read" {
  lab = parse(every_kind_of_line)
  expect lab.instruments.map(instrument => instrument.name) == ["mixer", "oven", "spare"]
  expect lab.samples[0]
    == SampleSpec { name: "a", recipe: "paste", steps: mix_heat_mix(), arrives: 0 }
  expect lab.samples[1].arrives == 7 and lab.samples[1].steps[1].gap_before == Gap { min: 90 }
  expect lab.breakdowns == [Outage { instrument: oven, from: 12, until: none }]
  cuts: List<Outage> = [Outage { instrument: mixer, from: 3, until: 8 }]
  expect lab.network == Conditions { loss: 20, repeats: 5, min_delay: 2, max_delay: 9, cuts }
  doubt = Doubt { sample: SampleId(1), action: "dry" }
  expect lab.rulings == [Ruling { doubt, decision: :redo, after: 4 }]
  expect lab.samples[1].holds == [Hold { from: 20, until: 40 }, Hold { from: 5, until: 25 }]
}

test "a file from Windows reads the same" {
  expect parse("\u{feff}" + every_kind_of_line.replace("\n", "\r\n")) == parse(every_kind_of_line)
}

// What's wrong with these lines, which have `;` between them and follow two valid ones.
fn complaint(lines: Str) -> Text {
  _ = parse(lab_file("instrument m can mix;recipe r;{lines}")) catch e {
    return "{e.line}: {e.problem}"
  }

  "none"
}

test complaint {
  "step mix 1"                               => "none"
  ""                                         => "2: recipe r has to end with a step"
  "step mix 1;wait 1 to 2"                   => "2: recipe r has to end with a step"
  "step mix 0"                               => "3: a step takes at least one minute"
  "step fry 1"                               => "3: no instrument can fry"
  "step mix"                                 => "3: expected `step ACTION MINUTES`"
  "step mix -1"                              => "3: expected whole minutes from 0 to 1000000, not `-1`"
  "step mix 1000001"                         => "3: expected whole minutes from 0 to 1000000, not `1000001`"
  "step mix 1;step mix 1"                    => "4: two steps need a `wait` or a `stable` between them"
  "stable"                                   => "3: a `wait` or a `stable` has to follow a step"
  "step mix 1;wait 1 to 2;stable"            => "5: a `wait` or a `stable` has to follow a step"
  "step mix 1;wait 3 to 2"                   => "4: the minimum is above the maximum"
  "step mix 1;sample s r;step mix 1"         => "5: a step has to be part of a recipe"
  "step mix 1;sample s q"                    => "4: there's no recipe q above this line"
  "step mix 1;sample s r;sample s r"         => "5: `sample s` is given twice"
  "step mix 1;recipe r"                      => "4: `recipe r` is given twice"
  "instrument m can heat"                    => "3: `instrument m` is given twice"
  "instrument n can"                         => "3: expected `instrument NAME can ACTION...`"
  "step mix 1;break n at 1"                  => "4: there's no instrument n"
  "step mix 1;cut m at 5 until 5"            => "4: `until` has to be later than `at`"
  "step mix 1;cut m"                         => "4: expected `cut INSTRUMENT at MINUTE [until MINUTE]`"
  "step mix 1;network loses 101%"            => "4: expected 0% to 100%, not `101%`"
  "step mix 1;network delays 2 to 1 seconds" => "4: the minimum is above the maximum"
  "step mix 1;sample \u{1b}[2J r"            => "4: the line has a control character"
}

// What's wrong with a ruling on line 6, between the samples s and t. Only t's recipe dries.
fn complaint_about_ruling(words: Str) -> Text {
  later = "recipe q;step dry 1;sample t q"
  complaint("step mix 1;instrument d can dry;sample s r;ruling {words};{later}")
}

const ruling_form = "6: expected `ruling SAMPLE ACTION happened|redo|discard after MINUTES`"

test complaint_about_ruling {
  "s mix happened after 0"      => "none"
  "s mix discard after 1000000" => "none"
  "s mix redo after 1000001"    => "6: expected whole minutes from 0 to 1000000, not `1000001`"
  "s mix redo after -1"         => "6: expected whole minutes from 0 to 1000000, not `-1`"
  "t dry redo after 1"          => "6: there's no sample t above this line"
  "s dry redo after 1"          => "6: recipe r has no step dry"
  "s mix repeat after 1"        => ruling_form
  "s mix redo at 1"             => ruling_form
  "s mix redo"                  => ruling_form
  "s mix redo after 1 minute"   => ruling_form
}

// What's wrong with a hold on line 5, between the samples s and t.
fn complaint_about_hold(words: Str) -> Text {
  complaint("step mix 1;sample s r;hold {words};sample t r")
}

const hold_form = "5: expected `hold SAMPLE at MINUTE until MINUTE`"

test complaint_about_hold {
  "s at 0 until 1"            => "none"
  "s at 999999 until 1000000" => "none"
  "s at 0 until 1000001"      => "5: expected whole minutes from 0 to 1000000, not `1000001`"
  "s at -1 until 5"           => "5: expected whole minutes from 0 to 1000000, not `-1`"
  "s at 5 until 5"            => "5: `until` has to be later than `at`"
  "s at 5 until 4"            => "5: `until` has to be later than `at`"
  "t at 0 until 5"            => "5: there's no sample t above this line"
  "s at 5"                    => hold_form
  "s until 5"                 => hold_form
  "s at 0 to 5"               => hold_form
  "s at 0 until 5 minutes"    => hold_form
}

test "the complaint about an unknown keyword lists every keyword" {
  expect complaint("step mix 1;pause s")
    == "4: expected instrument, recipe, step, wait, stable, sample, hold, ruling, network, break or cut"
}

test "a comma is bad input just when it comes after `can` and before any comment" {
  (before, after) = each(
    ("instrument s can", ""),
    ("instrument s can", " heat"),
    ("instrument can can", " heat dry  mix "),
    ("instrument s can", "\theat# or dry"),
  )

  comment = after.find('#') else after.size
  for at in 0..=after.size {
    found = complaint("step mix 1;{before}{after[..at]},{after[at..]}")
    expect if at <= comment { found.starts_with("4: a comma ") } else { found == "none" }
  }
}

test "a name may have a comma" {
  expect complaint("step mix 1;instrument {each("a,b", "can,")} can heat;sample 2,4-D r") == "none"
}

// Control characters and instruments are checked first, from the top. The other lines come after.
test "of several mistakes, a control character or a bad instrument is reported first" {
  control = "sample a\u{1b} r"
  comma = "instrument s can heat, dry"
  expect complaint("step mix 0;{control};{comma}") == "4: the line has a control character"
  expect complaint("step mix 0;{comma};{control}").starts_with("4: a comma ")
  expect complaint("step mix 0;{comma}\u{1b}") == "4: the line has a control character"
}

test "a line with several mistakes is reported for the one that's checked first" {
  (line, problem) = each(
    ("hold t at 5 until x", "expected whole minutes from 0 to 1000000, not `x`"),
    ("hold t at 5 until 5", "there's no sample t above this line"),
    ("cut n at 5 until 5", "there's no instrument n"),
    ("wait 2 to 1", "a `wait` or a `stable` has to follow a step"),
    ("network delays 3601 to 1 seconds", "expected whole seconds from 0 to 3600, not `3601`"),
    ("network delays 2 to 1 seconds", "`network delays` is given twice"),
    ("instrument a, b can heat", "expected `instrument NAME can ACTION...`"),
  )

  expect complaint("step mix 1;network delays 0 to 3600 seconds;{line}") == "5: {problem}"
}
