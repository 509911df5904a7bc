# Notes

## Open questions
- Should a rescue also use the sample's own instrument when the answer would come before the new first
  slot, but after the sample sets out on its old route? The ticket says that other rescues choose as
  before, so today it sets out, drops the request, and can be lost further on. Rule 13 is read as
  being about the first slot that's asked for. In this lab, m could have done it all from minute 30:

      instrument o can heat / instrument w can wash / instrument s can wash
      instrument m can mix heat wash / recipe p / step mix 5 / wait 10 to 30 / step heat 1
      wait 0 to 0 / step wash 5 / sample a p at 10 / break w at 25
      network delays 180 to 180 seconds

## Rules that must always hold
1. My sample leaves a stable point only with confirmed slots all the way to the next one.
2. Every slot booked for my sample is on a capable instrument, for the step's whole length, and
   every gap between them is within my minimum and maximum.
3. No instrument is promised to two samples at once.
4. A step that may have happened to my sample is done again only after a chemist's `redo` for that
   sample and action, and once for each such ruling.
5. A bad network can delay my sample, but only a breakdown can spoil it.
6. If my sample spoils, I'm told which limit it missed, and it's never worked on afterward.
7. My sample never spoils because it sat out its last chance to ask for a slot.
8. A lost message never delays my sample's next request for a rescue.
9. Two samples never block each other for good.
10. No ruling stretches a limit: my sample goes on only within its gaps, and with confirmed slots
    through to a stable point.
11. With the same seed, adding a ruling at the lab's end changes nothing that happens before it's
    given.
12. None of my sample's steps starts while it's on hold.
13. My sample never spoils waiting for an answer that couldn't come in time, if the instrument that
    has it was free to finish its chain.
14. My stable sample is never booked before a capable instrument has had its chance to be heard.
15. "No free slot" is never given for a step that only a hold keeps from being booked.

## Other rules that a user would notice
- Carrying a sample takes no time, racks have no limit, and all the instruments share one clock.
- A new sample goes on the rack of the first listed instrument that can do its first step.
- The samples on a broken instrument's rack go to the first listed one that works.
- A breakdown comes with no warning, and leaves the instrument's calendar and rack intact.
- Only a chemist may settle a step that may have happened. Until then the sample is set aside and
  gives its slots back. Its limits keep running, but it isn't called lost while it's in doubt.
- A ruling is given after its minute's breakdowns, repairs, arrivals and moves off broken racks, and
  before that minute's steps begin or its requests go out. Rulings in the same minute go in the
  order of the `sample` lines.
- The chemist puts the sample last on the rack of the first listed instrument that works, or of the
  first listed if none does. No line is printed for that, and the instrument is told of no breakdown.
  A sample that's finished or discarded goes there too, and gives back any slots left from there.
- After `happened` or `redo`, a sample at a stable point books as usual, and any other needs a rescue.
  If the ruling comes at or after its limit, it spoils in the ruling's minute.
- A ruling isn't a booking. It doesn't end a wait after a refusal, or show a reason a second time.
- The robot doesn't move a sample off a rack that's only cut off. So for as long as the cut lasts,
  the sample can't be booked or rescued on other instruments.
- A cut loses each message that's sent to or from the instrument during it, or arrives there then.
- A breakdown in the very minute that a step starts or ends doesn't put that step in doubt.
- A step may start exactly at its minimum or its maximum gap.
- An instrument counts as silent after two minutes without news, plus the network's longest delay.
- A stable sample gives its slots back if an instrument on its route goes silent or is found broken,
  even in the very minute that it was to set out.
- A stable sample books two to five minutes before it starts, plus a round trip on the network. That
  leaves later time free for rescues.
- After the run starts or a rack's instrument is repaired, a stable sample there chooses no slots
  until every instrument that could do a step of its next chain is answering or counts as silent.
  One that the robot has found broken counts as silent at once, unless that was before the repair.
  The wait adds no line, and holds up neither a rescue nor a request that has already gone out.
- A sample gets the plan that ends its chain soonest, and then the one with the shortest gaps,
  counting from the last step back. Ties go to the instrument that's listed first. Only the
  instruments that are answering count.
- A hold rules out start times for every step of a chain. So a sample stays at its stable point until
  the whole chain fits, and it may set out before a hold if a step or a gap can span it.
- A hold doesn't stop a sample's limits, and a rescue has to keep to it too. So after a breakdown, a
  sample can spoil while it's on hold. A rescue books at once, even for a time after the hold.
- A stable sample whose next step is on hold shows no reason for not booking until it's time to book.
- On one rack, rescues choose first, in order of their deadlines. Other samples choose in order of
  arrival. Between racks, the first request to arrive wins.
- If a round trip at the network's longest delay would end after a rescue's first slot starts, and
  the instrument that has the sample can do the whole rest of the chain in time, the rescue uses that
  instrument alone. One that has already asked too late switches to it as soon as it can, and no line
  is printed for the request that it drops. The round trip counts from the first request since the
  sample was moved or its rack's instrument was repaired.
- A rescue never takes a slot that's promised to another sample, even a stable one.
- A rescue's new route uses no silent instrument, even one on which it has a confirmed slot.
- Two rescues that need each other's instruments may both ask on their last beat and both be lost.
  The owner accepts that, and wants no tie-break.
- Requests go out every 15 seconds until they're answered, and no more often.
- A refusal is followed by a random wait of up to a round trip and 30 seconds. That doubles with
  each refusal until there's a booking, to at most 4 times for a rescue and 16 for a stable sample.
  The stable samples on a rack all wait together. A rescue's wait starts short again whenever it's
  refused by an instrument that hasn't refused it since its last booking.
- A refused rescue sits out a 15-second beat only if it knows of slots that it could still ask for
  on the next one, and be granted in time at the network's longest delay. So it tries again by the
  last such beat before its limit, or sooner if the free slots would go by first. With no such beat
  left, it doesn't wait at all.
- A refused rescue also tries again by the last such beat before its sample sets out on an old route
  that has a silent instrument further on.
- A rescue rebooks all of the rest of a chain, or none of it. It's counted even if the silent
  instrument turns out to have been working.
- A slot that's given back is freed even if the same request asks for new time and is refused.
- A slot that a cut keeps from being given back stays taken until it ends, and the run waits for it.
- A rescue that finds no room names the first step that has no slot outside the sample's holds. The
  reason is "a hold leaves no time" if the chain would fit as far as that step without them, and
  otherwise "no free slot". Both count only the instruments that are answering, going by their latest
  calendars, and only the time that's left. So one may follow the other.
- A reason for not booking is shown once between one booking and the next.
- A run ends when no sample can go further, or a day after the last thing that was due to happen.
  On a network so slow that 200 round trips take more than a day, it waits for that long.
- A run waits for a ruling that's on its way, however long, but not for an unused one. The ruling
  counts as a thing that was due to happen, and other samples keep trying to book in the meantime.
- The end of a hold counts as a thing that's due to happen for as long as its sample has steps to
  begin, even if the hold is yet to start and the sample can't be booked anyway. It doesn't count for
  a sample that's finished, lost, discarded, or in doubt with no ruling on its way.
