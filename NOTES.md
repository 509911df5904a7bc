# Notes

## Rules that must always hold
1. My sample leaves a stable point only with confirmed slots all the way to the next one.
2. Every slot booked for my sample is on a capable instrument, for the step's whole length, and
   every gap between them is within my minimum and maximum.
3. No instrument is promised to two samples at once.
4. A step that may have happened to my sample is done again only after a chemist's `redo` for that
   sample and action, and once for each such ruling.
5. A bad network can delay my sample, but only a breakdown can spoil it.
6. If my sample spoils, I'm told which limit it missed, and it's never worked on afterward.
7. My sample never spoils because it sat out its last chance to ask for a slot.
8. A lost message never delays my sample's next request for a rescue.
9. Two samples never block each other for good.
10. No ruling stretches a limit: my sample goes on only within its gaps, and with confirmed slots
    through to a stable point.
11. With the same seed, adding a ruling at the lab's end changes nothing that happens before it's
    given.
12. None of my sample's steps starts while it's on hold.
13. My sample never spoils waiting for an answer that couldn't come before the first slot asked for,
    if the instrument that has it was free to finish its chain.
14. My stable sample is never booked before a capable instrument has had its chance to be heard.
15. "No free slot" is never given for a step that only a hold keeps from being booked.

## Other rules that a user would notice
These are the ones that neither SPEC.md nor README.md gives.

### The lab
- Carrying a sample takes no time, racks have no limit, and all the instruments share one clock.
- A new sample goes on the rack of the first listed instrument that can do its first step.
- A step may start exactly at its minimum or its maximum gap.
- A breakdown comes with no warning, and leaves the instrument's calendar and rack intact. One in the
  very minute that a step starts or ends doesn't put that step in doubt.
- A cut loses each message that's sent to or from the instrument during it, or arrives there then.
  The samples on its rack stay there, so they can't be booked or rescued on other instruments while
  it lasts. A slot that it keeps from being given back stays taken until that slot ends.
- An instrument counts as silent after two minutes without news, plus the network's longest delay.

### Booking
- A sample gets the plan that ends its chain soonest, and then the one with the shortest gaps,
  counting from the last step back. Ties go to the instrument that's listed first. Only the
  instruments that are answering count.
- On one rack, rescues choose first, in order of their deadlines. Other samples choose in order of
  arrival.
- A stable sample books two to five minutes before it starts, plus a round trip on the network. That
  leaves later time free for rescues.
- A stable sample gives its slots back if an instrument on its route goes silent or is found broken,
  even in the very minute that it was to set out.
- After the start or its rack's repair, a stable sample's wait for news ends once every instrument
  that could do a step of its next chain is answering or counts as silent. One that the robot has
  found broken counts as silent at once, unless that was before the repair. The wait adds no line,
  and holds up neither a rescue nor a request that has already gone out.
- A sample with holds may set out before one if a step or a gap can span it. While its next step is
  on hold, a stable sample shows no reason for not booking until it's time to book. A rescue books at
  once, even for a time after the hold.
- The wait after a refusal is random, up to a round trip and 30 seconds. That doubles with each
  refusal until there's a booking, to at most 4 times for a rescue and 16 for a stable sample. The
  stable samples on a rack all wait together.
- A slot that's given back is freed even if the same request asks for new time and is refused.
- A reason for not booking is shown once between one booking and the next. A ruling isn't a booking.

### Rescues
- A rescue rebooks all of the rest of a chain, or none of it, and never displaces another sample,
  even a stable one. It's counted even if the silent instrument turns out to have been working.
- A rescue that has already asked too late switches to its own instrument as soon as it can, and no
  line is printed for the request that it drops. The round trip counts from the first request since
  the sample was moved or its rack's instrument was repaired.
- A refused rescue sits out a beat only if it knows of slots that it could still ask for on the next
  one, and be granted at the network's longest delay. That has to be before those slots go by, before
  its limit, and before its sample sets out on an old route that has a silent instrument further on.
  The wait starts short again whenever the rescue is refused by an instrument that hasn't refused it
  since its last booking. A ruling doesn't end the wait, and nor does reaching a stable point.
- A rescue that finds no room names the first step that has no slot outside the sample's holds. The
  choice between "a hold leaves no time" and "no free slot" goes by the chain as far as that step. It
  counts only the instruments that are answering, going by their latest calendars, and only the time
  that's left. So one reason may follow the other.

### Doubts and rulings
- A sample in doubt is set aside and gives its slots back. It isn't called lost while it's in doubt.
- A ruling is given after its minute's breakdowns, repairs, arrivals and moves off broken racks, and
  before that minute's steps begin or its requests go out. Rulings in the same minute go in the
  order of the `sample` lines.
- The chemist puts the sample last on the rack of the first listed instrument that works, or of the
  first listed if none does. No line is printed for that, and the instrument is told of no breakdown.
  A sample that's finished or discarded goes there too, and gives back any slots left from there.
- After `happened` or `redo`, a sample at a stable point books as usual. Any other needs a rescue, and
  spoils in the ruling's minute if that's at or after its limit.

### The end of a run
- A run goes on while a ruling is on its way, however long that is, but doesn't wait for an unused
  one. Otherwise it ends when no sample can go further, or a day after the last thing that was due to
  happen, or 200 round trips after it if they take longer. Samples keep trying to book until then.
  These things count as due:
  - Each arrival and ruling, and the end of each breakdown or cut, or its start if it has no end.
  - The end of each confirmed slot, even one that a cut keeps from being given back.
  - The limit on a sample's next step, or the end of its rest if it's stable.
  - The end of a hold, for as long as its sample has steps to begin, even if the hold is yet to start
    and the sample can't be booked anyway. It doesn't count for a sample that's finished, lost,
    discarded, or in doubt with no ruling on its way.
