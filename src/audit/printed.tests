// Checks each line of the printed report against the lab file and the audited journals.
import /src/lab { Lab }
import /src/recipe { InstrumentId, Minute, Slot, Step }
import /src/report
import /src/sample { Entry, Event, Setback }
import /src/simulation { Simulation }

pub fn check_report(ended: Simulation) {
  text = report.describe(ended)
  sections = text.split_text("\n\n").list()
  expect sections.size == ended.lab.samples.size + 1
  for id, sample in ended.samples() {
    listed = ended.lab.samples[id]
    lines = sections[id].lines()
    expect lines.size == 1 + sample.journal.size

    var story = Story { lab: ended.lab, steps: listed.steps }
    for i, entry in sample.journal {
      expect lines[1 + i].trim_start() == "{entry.at}  {story.line_for(entry.event)}"
      story.follow(entry)
    }

    expect lines[0] == "{listed.name} ({listed.recipe}): {story.ending()}"
  }

  // The totals add up what's printed above them.
  written = ended.lab.rulings.size
  given = text.count("  a chemist ")
  discarded = if written > 0 { ", {text.count("): DISCARDED")} discarded" } else { "" }
  var totals: List<Text> = [
    "At minute {ended.now / 60}: {text.count("): finished")} finished, {text.count("): LOST")} lost, "
      + "{text.count("): IN DOUBT")} in doubt, {text.count("): WAITING")} waiting{discarded}.",
    "Rescues: {text.count("RESCUED")}. Messages: {ended.network.sent} sent, {ended.network.lost} lost.",
  ]

  if written > 0 {
    totals.push("Rulings: {given} given, {written - given} unused.")
  }

  expect sections[sections.size - 1] == totals.join("\n") + "\n"
}

// A recipe as the lab file gives it, and the slots that the report has so far said were run.
data Story {
  lab: read Lab,
  steps: [Step],
  done: List<Slot> = [],
  last: Event? = none,
  broke_down_at: Minute = 0,
  known_done_at: Minute = 0,  // When the last step ended, or was ruled to have happened.
}

fn Story.follow(edit self, entry: Entry) {
  @last = entry.event
  match entry.event {
    :began(slot) => {
      @done.push(slot)
      @known_done_at = slot.end
    }
    :interrupted(_) => @broke_down_at = entry.at
    :ruled(:happened) => {
      @done[@done.size - 1].end = @broke_down_at
      @known_done_at = entry.at
    }
    :ruled(:redo) => _ = @done.pop()
    else => {}
  }
}

fn Story.name(self, id: InstrumentId) -> Str { @lab.instruments[Int(id)].name }
fn Story.last_slot(self) -> Slot { @done[@done.size - 1] }
fn Story.last_action(self) -> Str { @steps[@done.size - 1].action }
fn Story.next_action(self) -> Str { @steps[@done.size].action }

fn Story.limit_before(self, step: Int) -> Text {
  gap = @steps[step].gap_before
  longest = gap.max else panic("only a step with a maximum gap can miss it")
  "{gap.min} to {longest} minutes after {@steps[step - 1].action}"
}

fn Story.ending(self) -> Text {
  if @last is some(:spoiled) {
    "LOST, as {@next_action()} had to start {@limit_before(@done.size)}"
  } else if @last is some(:interrupted(_)) {
    "IN DOUBT, as {@last_action()} may have happened"
  } else if @last is some(:ruled(:discard)) {
    "DISCARDED, as {@last_action()} may have happened"
  } else if @done.size < @steps.size {
    "WAITING at a stable point, as {@next_action()} wasn't booked"
  } else {
    "finished at minute {@known_done_at}"
  }
}

fn Story.route(self, slots: [Slot]) -> Text {
  List
    .filled_by(slots.size, i => {
      "{@steps[@done.size + i].action} on {@name(slots[i].instrument)} {slots[i].start}-{slots[i].end}"
    })
    .join(", ")
}

fn Story.gap_before(self, slot: Slot) -> Text {
  gap = @steps[@done.size].gap_before
  if gap.min == 0 and gap.max is none { return "" }
  limit = if gap.max is some(longest) { "{gap.min} to {longest}" } else { "at least {gap.min}" }
  waited = slot.start - @last_slot().end
  ", after {waited} minute{if waited == 1 { "" } else { "s" }} (limit: {limit})"
}

fn Story.line_for(self, event: Event) -> Text {
  match event {
    :loaded(rack) => "loaded at {@name(rack)}"
    :on_hold(hold) => "on hold {hold.from}-{hold.until}"
    :booked(slots) => "booked {@route(slots)}"
    :rescued(slots) => "RESCUED: rebooked {@route(slots)}"
    :began(slot) => "ran {@route([slot])}{@gap_before(slot)}"
    :alarm(keeper, silent) => "{@name(keeper)} has lost touch with {@name(silent)}"
    :withdrawn => "gave its slots back, and stays at the stable point"
    :setback(setback) => "couldn't book: {@reason(setback)}"
    :moved(from, to) => "moved to {@name(to)}'s rack, as {@name(from)} is broken"
    :missed_slot(slot) => "missed {@route([slot])}, as {@name(slot.instrument)} is broken"
    :interrupted(_) => "{@name(@last_slot().instrument)} broke down during {@last_action()}, "
      + "so the sample is set aside for a chemist"
    :ruled(:happened) =>
      "a chemist rules that {@last_action()} happened, and ended at {@broke_down_at}"
    :ruled(:redo) => "a chemist rules that {@last_action()} is to be done again"
    :ruled(:discard) => "a chemist discards the sample"
    :spoiled =>
      "spoiled: {@last_action()} ended at {@last_slot().end}, and {@next_action()} hasn't begun"
  }
}

fn Story.reason(self, setback: Setback) -> Text {
  match setback {
    :no_instrument(step) => "no instrument that can {@steps[step].action} is answering"
    :no_slot(step) => "no free slot to {@steps[step].action} {@limit_before(step)}"
    :blocked_by_hold(step) => "a hold leaves no time to {@steps[step].action} {@limit_before(step)}"
    :refused(id) => "{@name(id)} had promised the time to another sample"
    :unconfirmed(id) => "{@name(id)} didn't confirm in time"
    :went_silent(id) => "{@name(id)} went silent during the booking"
  }
}
