// When a run ends.
//
// It goes on while a ruling is on its way, and otherwise ends once no sample can go further. But a
// sample that can't be booked would try forever. So a run also ends after a quiet time, in which
// nothing was due to happen. That's judged at reviews. Each one either ends the run, or sets the
// next for when the quiet time would be up.
part of simulation

const minutes_per_day = 24 * 60

// On a very slow network, a day is too few round trips for rivals to settle who goes first.
const quiet_round_trips = 200

fn quiet_minutes(lab: Lab) -> Minute {
  round_trip: Second = 2 * lab.network.max_delay
  max(minutes_per_day, quiet_round_trips * round_trip / 60)
}

fn first_review(lab: Lab) -> Minute { last_arrival_or_outage(lab) + quiet_minutes(lab) }

// Called each minute, once that minute's steps have begun.
fn Simulation.end_run_if_due(edit self, now: Minute) {
  if @chemist.has_ruling_on_its_way() { return }
  if @is_all_done() {
    @is_over = true
    return
  }

  if @has_stranded_slot(now) { @last_stranded = now }
  if not @is_review_due(now) { return }

  // A review's time is never brought forward. So a limit that's counted here puts off the end even
  // if its step then begins long before it. README.md lists that as an oddity.
  @next_review = @last_thing_due() + quiet_minutes(@lab)
  @is_over = now >= @next_review
}

fn Simulation.is_all_done(self) -> Bool {
  @expected.is_empty() and @instruments.all(instrument => {
    instrument.rack.all(sample => not sample.card.is_in_progress())
  })
}

// A review waits until the quiet time has followed every hold. Holds are looked at afresh each
// minute, and not counted in `next_review`, since one stops mattering as soon as its sample ends.
fn Simulation.is_review_due(self, now: Minute) -> Bool {
  now >= @next_review and not @has_hold_past(now - quiet_minutes(@lab))
}

// Whether a sample that has steps to begin has a hold that ends after this minute.
fn Simulation.has_hold_past(self, minute: Minute) -> Bool {
  @instruments.any(keeper => keeper.rack.any(sample => {
    sample.card.has_steps_to_begin()
      and sample.merged_holds.last() is some(hold)
      and hold.until > minute
  }))
}

// A cut can keep a sample from giving a slot back. Others then have to wait until that slot ends.
fn Simulation.has_stranded_slot(self, now: Minute) -> Bool {
  for keeper in @instruments {
    for sample in keeper.rack {
      for granter in sample.card.unanswered {
        if not @lab.network.separates(keeper.id, granter, now) { continue }
        bookings = @instruments[Int(granter)].calendar.bookings
        if bookings.any(
          booking => booking.sample == sample.card.sample and booking.slot.end > now
        ) {
          return true
        }
      }
    }
  }

  false
}

// The latest of these, whether past or to come:
// - An arrival, a fault or a repair in the lab file.
// - A ruling, or a minute at which a slot was stranded.
// - The end of a sample's route, or of its last step if it has no route.
// - The limit on a sample's next step, or that step's earliest start if the sample is stable.
fn Simulation.last_thing_due(self) -> Minute {
  var last = max(last_arrival_or_outage(@lab), max(@chemist.last_due, @last_stranded))
  for sample in @samples() {
    card = sample.card
    last = max(last, card.route.last()?.end else card.ready())
    if card.has_steps_to_begin() { last = max(last, card.deadline() else card.earliest_start()) }
  }

  last
}

// A breakdown or a cut counts at its end, or at its start if it has none.
fn last_arrival_or_outage(lab: Lab) -> Minute {
  var last = 0
  for sample in lab.samples { last = max(last, sample.arrives) }
  for outage in lab.breakdowns + lab.network.cuts {
    last = max(last, outage.until else outage.from)
  }

  last
}
