// A small lab that several modules' tests share.
import ./card { Card }
import ./hold { Hold }
import ./recipe { Gap, InstrumentId, SampleId, Slot, Step }
import ./sample { Sample }

pub const mixer = InstrumentId(0)
pub const oven = InstrumentId(1)
pub const spare_oven = InstrumentId(2)

// Mix for 5 minutes, wait 10 to 30, heat for 20, reach a stable point, and mix for 5 more.
pub fn mix_heat_mix() -> List<Step> {
  mix = Step { action: "mix", minutes: 5, gap_before: Gap {}, capable: [mixer] }
  heat = Step {
    action: "heat",
    minutes: 20,
    gap_before: Gap { min: 10, max: 30 },
    capable: [oven, spare_oven],
  }

  [mix, heat, mix]
}

pub fn slot(instrument: InstrumentId, start: Int, end: Int) -> Slot {
  Slot { instrument, start, end }
}

pub fn new_hold(from: Int, until: Int) -> Hold { Hold { from, until } }

pub fn new_sample(id: Int, holds: [Hold] = []) -> Sample {
  Sample.new(Card.new(SampleId(id), mix_heat_mix(), 0, copy holds))
}

// Tests write a lab with `;` between its lines.
pub fn lab_file(lines: Str) -> Text { lines.replace(";", "\n") }

// The same small lab as lines, with no samples. `rest` is the least time at the stable point.
pub fn bench(rest: Int = 0) -> Text {
  "instrument mixer can mix;instrument oven can heat;instrument spare can heat;"
    + "recipe paste;step mix 5;wait 10 to 30;step heat 20;stable at least {rest};step mix 5"
}
