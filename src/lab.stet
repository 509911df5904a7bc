// Reads a lab file, which lists the instruments, recipes, samples, holds, faults and rulings.
import ./chemist { Decision, Doubt, Ruling }
import ./hold { Hold }
import ./network { Conditions, Delay, Outage, Percent }
import ./recipe { Gap, InstrumentId, Minute, Minutes, SampleId, Step }

pub data InstrumentSpec { name: Text, actions: List<Text> }

pub data SampleSpec {
  name: Text,
  recipe: Text,
  steps: List<Step>,
  arrives: Minute,
  holds: List<Hold> = [],  // In the order written.
}

// An InstrumentId or a SampleId is a position in these lists.
pub data Lab {
  instruments: List<InstrumentSpec> = [],
  samples: List<SampleSpec> = [],
  network: Conditions = Conditions {},
  breakdowns: List<Outage> = [],
  rulings: List<Ruling> = [],
}

pub fn Lab.name_of(self, instrument: InstrumentId) -> Str { @instruments[Int(instrument)].name }

pub data InvalidLab { line: Int, problem: Text }

// What's wrong with a line, before its number is known.
data Problem { text: Text }

fn problem(text: Str) -> Problem { Problem { text } }

// A recipe whose lines are still being read. `gap` is one that no step has followed yet.
data Draft { name: Text, line: Int, steps: List<Step> = [], gap: Gap? = none }

type Reader {
  lab: Lab = Lab {},
  recipes: Map<Text, List<Step>> = Map(),
  draft: Draft? = none,
  declared: Set<Text> = Set(),
}

pub fn parse(text: Str) -> Lab {
  lines = text.trim_prefix("\u{feff}").lines().map(line => line.cut('#').0.words().list())
  var reader = Reader {}

  // The instruments are read first, so that a step finds them wherever they're listed. Every line's
  // characters are checked on the same pass, before any complaint can quote them.
  for index, words in lines {
    {
      check_printable(words)
      if words is ["instrument", ..] { reader.read_instrument(words) }
    } catch e {
      fail InvalidLab { line: index + 1, problem: e.text }
    }
  }

  for index, words in lines {
    if words is [] | ["instrument", ..] { continue }
    if words is not ["step" | "wait" | "stable", ..] { reader.end_recipe() }
    reader.read_line(words, index + 1) catch e {
      fail InvalidLab { line: index + 1, problem: e.text }
    }
  }

  reader.end_recipe()
  reader.lab
}

// Names are printed, so no line may have a character that could drive the terminal.
fn check_printable(words: [Str]) {
  if words.any(word => word.chars.any(c => c.is_unsafe_to_print())) {
    fail problem("the line has a control character")
  }
}

// The third word need only begin with `can`, since a comma straight after it, as in `can,` or
// `can,heat`, is part of that word.
fn has_comma_after_can(words: [Str]) -> Bool {
  words is [_, _, third, ..] and third.starts_with("can") and words[2..].any(word => word.has(','))
}

fn Reader.read_instrument(edit self, words: [Str]) {
  // `heat,` would be taken for an action that no recipe uses, and the instrument wouldn't heat.
  if has_comma_after_can(words) {
    fail problem("a comma can't come after `can`: put only spaces between actions")
  }

  ["instrument", name, "can", _, ..] = words else fail usage("instrument")
  @declare("instrument {name}")
  @lab.instruments.push(InstrumentSpec { name, actions: words[3..].map(action => "{action}") })
}

fn Reader.read_line(edit self, words: [Str], line: Int) {
  match words {
    ["recipe", name] => {
      @declare("recipe {name}")
      @draft = Draft { name, line }
    }
    ["step", action, length] => @add_step(action, minutes(length))
    ["wait", low, "to", high] => @add_gap(Gap { min: minutes(low), max: minutes(high) })
    ["stable"] => @add_gap(Gap {})
    ["stable", "at", "least", low] => @add_gap(Gap { min: minutes(low) })
    ["sample", name, recipe] => @add_sample(name, recipe, 0)
    ["sample", name, recipe, "at", time] => @add_sample(name, recipe, minutes(time))
    ["hold", name, "at", from, "until", until] => @add_hold(name, minutes(from), minutes(until))
    ["ruling", name, action, word, "after", time] => {
      decision = Decision.from_name(word) else fail usage("ruling")
      @lab.rulings.push(Ruling { doubt: @doubt(name, action), decision, after: minutes(time) })
    }
    ["network", "loses", share] => {
      @declare("network loses")
      @lab.network.loss = percent(share)
    }
    ["network", "repeats", share] => {
      @declare("network repeats")
      @lab.network.repeats = percent(share)
    }
    ["network", "delays", low, "to", high, "seconds"] => @set_delays(delay(low), delay(high))
    ["break", ..] => @lab.breakdowns.push(@outage(words))
    ["cut", ..] => @lab.network.cuts.push(@outage(words))
    else => fail usage(words[0])
  }
}

fn usage(keyword: Str) -> Problem {
  form = match keyword {
    "instrument" => "`instrument NAME can ACTION...`"
    "recipe" => "`recipe NAME`"
    "step" => "`step ACTION MINUTES`"
    "wait" => "`wait MIN to MAX`"
    "stable" => "`stable [at least MINUTES]`"
    "sample" => "`sample NAME RECIPE [at MINUTE]`"
    "hold" => "`hold SAMPLE at MINUTE until MINUTE`"
    "ruling" => "`ruling SAMPLE ACTION happened|redo|discard after MINUTES`"
    "network" => "`network loses N%`, `network repeats N%` or `network delays MIN to MAX seconds`"
    "break" | "cut" => "`{keyword} INSTRUMENT at MINUTE [until MINUTE]`"
    else => "instrument, recipe, step, wait, stable, sample, hold, ruling, network, break or cut"
  }

  problem("expected {form}")
}

fn Reader.declare(edit self, what: Str) {
  if @declared.has(what) { fail problem("`{what}` is given twice") }
  @declared.add(what)
}

fn Reader.add_step(edit self, action: Str, length: Minutes) {
  edit draft = @draft else fail problem("a step has to be part of a recipe")
  if length == 0 { fail problem("a step takes at least one minute") }

  // Neither a limit nor a stable point is a safe guess, so the chemist has to say which.
  if draft.gap is none and not draft.steps.is_empty() {
    fail problem("two steps need a `wait` or a `stable` between them")
  }

  var capable = List<InstrumentId>()
  for id, instrument in @lab.instruments {
    if instrument.actions.has(action) { capable.push(InstrumentId(id)) }
  }

  if capable.is_empty() { fail problem("no instrument can {action}") }
  gap_before = draft.gap.take() else Gap {}
  draft.steps.push(Step { action, minutes: length, gap_before, capable })
}

fn Reader.add_gap(edit self, gap: Gap) {
  misplaced = problem("a `wait` or a `stable` has to follow a step")
  edit draft = @draft else fail misplaced
  if draft.steps.is_empty() or draft.gap is not none { fail misplaced }
  if gap.max is some(max) { check_range(gap.min, max) }
  draft.gap = gap
}

fn Reader.end_recipe(edit self) {
  draft = @draft.take() else return
  if draft.steps.is_empty() or draft.gap is not none {
    fail InvalidLab { line: draft.line, problem: "recipe {draft.name} has to end with a step" }
  }

  @recipes[draft.name] = draft.steps
}

fn Reader.add_sample(edit self, name: Str, recipe: Str, arrives: Minute) {
  @declare("sample {name}")
  steps = @recipes.get(recipe) else fail problem("there's no recipe {recipe} above this line")
  @lab.samples.push(SampleSpec { name, recipe, steps, arrives })
}

fn Reader.find_sample(self, name: Str) -> Size {
  @lab.samples.find_where(sample => sample.name == name)
    else fail problem("there's no sample {name} above this line")
}

fn Reader.add_hold(edit self, name: Str, from: Minute, until: Minute) {
  id = @find_sample(name)
  check_until(from, until)
  @lab.samples[id].holds.push(Hold { from, until })
}

fn Reader.doubt(self, name: Str, action: Str) -> Doubt {
  id = @find_sample(name)
  listed = @lab.samples[id]
  if not listed.steps.any(step => step.action == action) {
    fail problem("recipe {listed.recipe} has no step {action}")
  }

  Doubt { sample: SampleId(id), action }
}

fn Reader.set_delays(edit self, min_delay: Delay, max_delay: Delay) {
  @declare("network delays")
  check_range(min_delay, max_delay)
  @lab.network = Conditions { ..@lab.network, min_delay, max_delay }
}

fn Reader.outage(self, words: [Str]) -> Outage {
  [_, name, "at", start, ..] = words else fail usage(words[0])
  from = minutes(start)
  until: Minute? = match words[4..] {
    [] => none
    ["until", end] => minutes(end)
    else => fail usage(words[0])
  }

  id = @lab.instruments.find_where(instrument => instrument.name == name)
    else fail problem("there's no instrument {name}")
  if until is some(end) { check_until(from, end) }
  Outage { instrument: InstrumentId(id), from, until }
}

fn check_range(min: Int, max: Int) {
  claim if succeeds { min <= max }

  if min > max { fail problem("the minimum is above the maximum") }
}

fn check_until(from: Minute, until: Minute) {
  claim if succeeds { from < until }

  if until <= from { fail problem("`until` has to be later than `at`") }
}

fn minutes(word: Str) -> Minutes {
  number(word, n => Minutes.of(n), "whole minutes from 0 to 1000000")
}

fn delay(word: Str) -> Delay {
  number(word, n => Delay.of(n), "whole seconds from 0 to 3600")
}

fn percent(word: Str) -> Percent { number(word, n => Percent.of(n), "0% to 100%", suffix: "%") }

// Reads digits that are followed by the suffix, if `in_range` accepts their value.
fn number<T>(word: Str, in_range: fn(Int) -> T?, expected: Str, suffix: Str = "") -> T {
  value = word.strip_suffix(suffix)?.parse_digits(10)
  if value is some(n) and in_range(n) is some(valid) { return valid }
  fail problem("expected {expected}, not `{word}`")
}
