// Words a run's result: how each sample ended, what happened to it on the way, and the totals.
import ./card { Card }
import ./lab { Lab }
import ./recipe { Gap, Minute, Slot }
import ./sample { Entry, Sample, Setback }
import ./simulation { Simulation }

pub fn describe(ended: Simulation) -> Text {
  var text = ""
  for sample in ended.samples() {
    listed = ended.lab.samples[Int(sample.card.sample)]
    text.add("{listed.name} ({listed.recipe}): {outcome(sample)}\n")
    for entry in sample.journal {
      minute = "{entry.at}".pad_start(6)
      text.add("{minute}  {describe_entry(ended.lab, sample.card, entry)}\n")
    }

    text.add("\n")
  }

  text + totals(ended)
}

fn outcome(sample: Sample) -> Text {
  card = sample.card
  match card.state {
    :finished => "finished at minute {finished_at(sample)}"
    :resting => "WAITING at a stable point, as {next_action(card)} wasn't booked"
    :spoiled => "LOST, as {broken_limit(card)}"
    :in_doubt => "IN DOUBT, as {last_action(card)} may have happened"
    :discarded => "DISCARDED, as {last_action(card)} may have happened"
    :running => panic("a run doesn't end during a step")
  }
}

// If its last step was in doubt, a sample isn't finished until the ruling.
fn finished_at(sample: Sample) -> Minute {
  if sample.journal.last() is some(entry) and entry.event is :ruled(_) { return entry.at }
  sample.card.ready()
}

fn last_action(card: Card) -> Str { card.steps[card.begun.size - 1].action }
fn next_action(card: Card) -> Str { card.steps[card.begun.size].action }

fn broken_limit(card: Card) -> Text {
  limit = describe_gap(card.steps[card.begun.size].gap_before)
  "{next_action(card)} had to start {limit} minutes after {last_action(card)}"
}

fn describe_entry(lab: Lab, card: Card, entry: Entry) -> Text {
  match entry.event {
    :loaded(instrument) => "loaded at {lab.name_of(instrument)}"
    :on_hold(hold) => "on hold {hold.from}-{hold.until}"
    :booked(slots) => "booked {describe_slots(lab, card, entry.step, slots)}"
    :rescued(slots) => "RESCUED: rebooked {describe_slots(lab, card, entry.step, slots)}"
    :alarm(keeper, silent) => "{lab.name_of(keeper)} has lost touch with {lab.name_of(silent)}"
    :withdrawn => "gave its slots back, and stays at the stable point"
    :began(slot) => {
      began = "ran {describe_slots(lab, card, entry.step, [slot])}"
      gap = card.steps[entry.step].gap_before
      if gap == Gap {} { return began }
      waited = slot.start - card.begun[entry.step - 1].end
      unit = if waited == 1 { "minute" } else { "minutes" }
      "{began}, after {waited} {unit} (limit: {describe_gap(gap)})"
    }
    :setback(setback) => "couldn't book: {describe_setback(lab, card, setback)}"
    :moved(from, to) => "moved to {lab.name_of(to)}'s rack, as {lab.name_of(from)} is broken"
    :missed_slot(slot) => {
      missed = describe_slots(lab, card, entry.step, [slot])
      "missed {missed}, as {lab.name_of(slot.instrument)} is broken"
    }
    :interrupted(broken) => {
      action = card.steps[entry.step - 1].action
      "{lab.name_of(broken)} broke down during {action}, so the sample is set aside for a chemist"
    }
    :ruled(:happened) => {
      ended = card.begun[entry.step - 1].end
      "a chemist rules that {card.steps[entry.step - 1].action} happened, and ended at {ended}"
    }
    :ruled(:redo) => "a chemist rules that {card.steps[entry.step - 1].action} is to be done again"
    :ruled(:discard) => "a chemist discards the sample"
    :spoiled =>
      "spoiled: {last_action(card)} ended at {card.ready()}, and {next_action(card)} hasn't begun"
  }
}

fn describe_slots(lab: Lab, card: Card, first_step: Size, slots: [Slot]) -> Text {
  var parts = List<Text>()
  for i, slot in slots {
    action = card.steps[first_step + i].action
    parts.push("{action} on {lab.name_of(slot.instrument)} {slot.start}-{slot.end}")
  }

  parts.join(", ")
}

fn describe_gap(gap: Gap) -> Text {
  if gap.max is some(max) { "{gap.min} to {max}" } else { "at least {gap.min}" }
}

fn describe_step_and_limit(card: Card, step: Size) -> Text {
  limit = describe_gap(card.steps[step].gap_before)
  "{card.steps[step].action} {limit} minutes after {card.steps[step - 1].action}"
}

fn describe_setback(lab: Lab, card: Card, setback: Setback) -> Text {
  match setback {
    :no_instrument(step) => "no instrument that can {card.steps[step].action} is answering"
    :no_slot(step) => "no free slot to {describe_step_and_limit(card, step)}"
    :blocked_by_hold(step) => "a hold leaves no time to {describe_step_and_limit(card, step)}"
    :refused(instrument) => "{lab.name_of(instrument)} had promised the time to another sample"
    :unconfirmed(instrument) => "{lab.name_of(instrument)} didn't confirm in time"
    :went_silent(instrument) => "{lab.name_of(instrument)} went silent during the booking"
  }
}

fn totals(ended: Simulation) -> Text {
  states = ended.samples().map(sample => sample.card.state)
  finished = states.count(state => state == :finished)
  lost = states.count(state => state == :spoiled)
  in_doubt = states.count(state => state == :in_doubt)
  waiting = states.count(state => state == :resting)
  rescues = ended.samples().sum(sample => sample.journal.count(entry => entry.event is :rescued(_)))
  counts = "{finished} finished, {lost} lost, {in_doubt} in doubt, {waiting} waiting"
  traffic = "Rescues: {rescues}. Messages: {ended.network.sent} sent, {ended.network.lost} lost."
  if ended.lab.rulings.is_empty() { return "At minute {ended.now / 60}: {counts}.\n{traffic}\n" }

  discarded = states.count(state => state == :discarded)
  """
    At minute {ended.now / 60}: {counts}, {discarded} discarded.
    {traffic}
    Rulings: {ended.chemist.given.size} given, {ended.chemist.unused.size} unused.

    """
}
