import ./chemist { Decision }
import ./fixtures { mix_heat_mix, mixer, oven, slot, spare_oven }
import ./recipe { Gap }

const first_chain = [slot(mixer, 0, 5), slot(oven, 15, 35)]

fn Card.grant_all(edit self) {
  while @unanswered.first() is some(instrument) { _ = @record_grant(instrument, @revision) }
}

fn proposing_card() -> Card {
  var card = Card.new(SampleId(0), mix_heat_mix(), 0, [])
  card.propose(first_chain)
  card
}

// A card whose first step is running.
fn mixing_card() -> Card {
  var card = proposing_card()
  card.grant_all()
  card.begin_step(0)
  card
}

test "a sample can't start until every instrument in its chain has granted" {
  var card = proposing_card()
  for _ in 0..2 { expect not card.record_grant(mixer, card.revision) }
  expect card.slot_due(0) is none
  expect card.record_grant(oven, card.revision)
  expect card.slot_due(0) == slot(mixer, 0, 5) and card.slot_due(1) is none
}

test "a grant for an earlier proposal confirms nothing" {
  var card = proposing_card()
  earlier = card.revision
  card.drop_proposal()
  card.propose(first_chain)
  expect not card.record_grant(mixer, earlier) and not card.record_grant(oven, earlier)
  expect card.route.is_empty()
}

test "a dropped proposal is given back to each instrument" {
  var card = proposing_card()
  _ = card.record_grant(mixer, card.revision)
  card.drop_proposal()
  expect card.unanswered == [oven, mixer] and card.request_for(mixer).slots.is_empty()
}

test "the old route is kept until its replacement is confirmed, and the running slot throughout" {
  var card = mixing_card()
  card.propose([slot(spare_oven, 20, 40)])
  expect card.request_for(oven).slots == [slot(oven, 15, 35)]
  expect card.record_grant(spare_oven, card.revision)
  expect card.route == [slot(spare_oven, 20, 40)]
  expect card.unanswered == [oven] and card.request_for(oven).slots.is_empty()
  expect card.request_for(mixer).slots == [slot(mixer, 0, 5)]
}

type Happening = ask(is_mixer: Bool) | deliver_grant(which: u8) | miss_old_slot

test "a rescue is confirmed just when each of its instruments has granted a request for it" (
  happenings: List<Happening>,
) {
  var steps = mix_heat_mix()
  steps[2].gap_before = Gap { max: 0 }
  var card = Card.new(SampleId(0), steps, 0, [])
  card.propose(first_chain + [slot(mixer, 35, 40)])
  card.grant_all()
  card.begin_step(0)
  rescue: List<Slot> = [slot(spare_oven, 20, 40), slot(mixer, 40, 45)]
  card.propose(rescue)

  var asked = List<(InstrumentId, Int)>(), granted = Set<InstrumentId>()
  for happening in happenings {
    match happening {
      :ask(is_mixer) => asked.push((if is_mixer { mixer } else { spare_oven }, card.revision))
      :deliver_grant(which) => if not asked.is_empty() {
        (instrument, revision) = asked[Int(which) % asked.size]
        _ = card.record_grant(instrument, revision)
        granted.add(instrument)
      }
      :miss_old_slot => if card.route.first()?.instrument == oven { card.miss_slot() }
    }

    expect (card.route == rescue) == (granted.size == 2)
  }
}

test "beginning a step drops a proposal that would have done it elsewhere" {
  var card = mixing_card()
  card.end_step_if_due(5)
  card.propose([slot(spare_oven, 20, 40)])
  asked = card.revision
  card.begin_step(15)
  expect not card.record_grant(spare_oven, asked)
  expect card.route.is_empty() and card.begun == first_chain
}

test "a sample finishes when its last step ends" {
  var card = mixing_card()
  card.end_step_if_due(5)
  card.begin_step(15)
  card.propose([slot(mixer, 35, 40)])
  card.grant_all()
  card.end_step_if_due(35)
  card.begin_step(35)
  card.end_step_if_due(39)
  expect card.state == :running
  card.end_step_if_due(40)
  expect card.state == :finished
}

test "a sample spoils at its maximum gap, and gives its slots back" {
  var card = mixing_card()
  card.end_step_if_due(5)
  expect not card.spoil_if_overdue(34) and card.spoil_if_overdue(35)
  expect card.unanswered == [oven] and card.wanted().is_empty()
}

test "a stable sample never spoils" {
  var card = proposing_card()
  expect not card.spoil_if_overdue(1_000_000_000)
}

test "an interrupted step is neither finished nor offered again" {
  var card = mixing_card()
  card.interrupt(3)
  card.end_step_if_due(5)
  expect card.state == :in_doubt and not card.has_steps_to_begin()
  expect card.unanswered == [mixer, oven] and card.wanted().is_empty()
}

// A card whose heating, due to last from 15 to 35, was interrupted at 20 and then ruled on.
fn ruled_card(decision: Decision) -> Card {
  var card = mixing_card()
  card.end_step_if_due(5)
  card.begin_step(15)
  card.interrupt(20)
  card.follow_ruling(Ruling {
    doubt: Doubt { sample: SampleId(0), action: "heat" },
    decision,
    after: 4,
  })

  card
}

test "a step that's ruled to have happened ended at its breakdown" {
  card = ruled_card(:happened)
  expect card.begun == [slot(mixer, 0, 5), slot(oven, 15, 20)]
  expect card.state == :resting and card.is_stable() and card.earliest_start() == 20
}

test "a step that's to be done again has no slot, and the limit that it had before" {
  var card = ruled_card(:redo)
  expect card.begun == [slot(mixer, 0, 5)] and card.wanted().is_empty()
  expect not card.spoil_if_overdue(34) and card.spoil_if_overdue(35)
}

test "a discarded sample begins nothing more" {
  card = ruled_card(:discard)
  expect card.state == :discarded and not card.has_steps_to_begin()
}

test "a ruling settles its doubt, and the slots that were given up are still given back" {
  card = ruled_card(each(Decision.all))
  expect card.doubt() is none
    and card.unanswered == [oven]
    and card.request_for(oven).slots.is_empty()
}
