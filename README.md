# Samples That Cannot Wait

This program simulates an automated synthesis lab, in which a sample spoils if it waits too long
between two steps. You describe your instruments, recipes and samples, and any breakdowns that you
want to try. It tells you each sample's route, its rescues, and the limit behind any loss.

The instruments book time with each other over an unreliable network. A recipe may have stable
points, where a sample keeps for any time, and the steps between two of them are a *chain*. A sample
starts a chain only when all of the chain's time limits can be met. If an instrument then breaks down,
the rest of the chain is booked again where it can be, which is called a *rescue*.

## Running a lab
This lab is in examples/rescue.lab. It has two samples, and both of its ovens break down.

    instrument mixer can mix
    instrument oven can heat
    instrument spare can heat

    recipe paste
      step mix 5
      wait 10 to 30    # It has to rest for ten minutes, and spoils after thirty.
      step heat 20

    sample A paste
    sample B paste at 40

    break oven at 4
    break spare at 50

From the top of the project, build the program and run the lab:

    stet build
    tmp/main examples/rescue.lab

It prints this report, in which each event begins with its minute:

    A (paste): finished at minute 37
         0  loaded at mixer
         0  booked mix on mixer 2-7, heat on oven 17-37
         2  ran mix on mixer 2-7
         6  mixer has lost touch with oven
         6  RESCUED: rebooked heat on spare 17-37
        17  ran heat on spare 17-37, after 10 minutes (limit: 10 to 30)

    B (paste): LOST, as heat had to start 10 to 30 minutes after mix
        40  loaded at mixer
        40  booked mix on mixer 42-47, heat on spare 57-77
        42  ran mix on mixer 42-47
        50  mixer has lost touch with spare
        50  couldn't book: no instrument that can heat is answering
        57  missed heat on spare 57-77, as spare is broken
        77  spoiled: mix ended at 47, and heat hasn't begun

    At minute 77: 1 finished, 1 lost, 0 in doubt, 0 waiting.
    Rescues: 1. Messages: 1054 sent, 0 lost.

Sample A is rescued on the spare oven. When that breaks too, nothing is left to heat B, and it spoils
30 minutes after its mixing. Between steps, a sample waits on an instrument's *rack*.

A sample ends as finished, LOST (it spoiled), IN DOUBT (an instrument broke down during its step, and
no chemist ruled on it), DISCARDED (by a chemist) or WAITING (it's safe at a stable point, but
couldn't be booked).

There's a larger lab, with a poor network, in examples/synthesis.lab. A lab gives the same report
each time, and an option such as `--seed 7` runs it with other messages lost. With no file, the lab is
read from standard input. The exit code is 0 for any completed run, 2 for bad input and 3 if output
was lost.

## A lab file
Times are whole minutes from 0 to 1,000,000, and `#` starts a comment.

| Line | Meaning |
|-|-|
| `instrument NAME can ACTION...` | An instrument, and what it can do. It works on one sample at a time. A comma after `can` is bad input. |
| `recipe NAME` | Starts a recipe. Its steps follow, with a `wait` or a `stable` between each two. |
| `step ACTION MINUTES` | A step, which any capable instrument may do. |
| `wait MIN to MAX` | The next step has to start this long after the last one ends, or the sample spoils. |
| `stable [at least MINUTES]` | The sample keeps for any time here, as it does before and after its recipe. |
| `sample NAME RECIPE [at MINUTE]` | A sample of a recipe that's listed above it, and when it arrives. |
| `hold SAMPLE at MINUTE until MINUTE` | None of the steps of a sample that's listed above it starts in this time. |
| `ruling SAMPLE ACTION happened\|redo\|discard after MINUTES` | A chemist's answer, for a sample that's listed above it and an action in its recipe. |
| `break INSTRUMENT at MINUTE [until MINUTE]` | The instrument stops and goes silent. |
| `cut INSTRUMENT at MINUTE [until MINUTE]` | The instrument works, but can't send to or hear from the others. |
| `network loses N%`, `network repeats N%` | The share of messages that are lost or doubled. The default is none. |
| `network delays MIN to MAX seconds` | How long a message takes, up to 3,600. The default is one second. |

Other typos after `can` aren't caught, as they look like actions that no recipe uses. With
`instrument s can haet`, s just doesn't heat. There's a complaint only if no instrument can do a step.

## Holds
A `hold` lasts from its first minute up to, but not including, its second. A step that's already
running goes on to its end, and the sample may still be booked, moved and ruled on. It books a few
minutes ahead, so it can start in the very minute that the hold ends. Other samples go ahead meanwhile.

A sample may have any number of holds, which may overlap or begin before it arrives. Each is shown
after `loaded at`, as in `on hold 20-40`. The run waits out a hold, unless its sample has ended.

A hold doesn't stop a sample's limits. A chain is booked only if all its steps start outside the
holds, so a hold alone spoils nothing. But after a breakdown, a hold can leave no time for a rescue.
The report then says `couldn't book: a hold leaves no time to heat 10 to 30 minutes after mix`. It
says `no free slot` only if that step wouldn't fit even without the sample's holds.

## Rulings
A `ruling` is given that many minutes after a breakdown puts that sample's step of that action in
doubt. Each line is used once at most, and lines for the same sample and action are used in the order
written. With none left, the sample stays IN DOUBT.

- `happened`: the step counts as done, and the next gap counts from the breakdown. If it was the last
  step, the sample is finished at the ruling's minute.
- `redo`: the step is booked again in full, on any capable instrument. Its gap still counts from the
  end of the step before.
- `discard`: the sample ends as DISCARDED.

The sample's limits keep running while it waits, so a late ruling can find it spoiled. If the lab has
any `ruling` line, the totals also count the samples discarded, and the rulings given and unused.

## How the instruments agree
They all follow the same rules (src/instrument.stet), and none is in charge.

1. Every 15 seconds, which is one *beat*, each sends the others a copy of its calendar.
2. A sample has a card that travels with it. The instrument that has the sample plans slots through
   to the next stable point, and asks for them until it's answered. After the start or a repair, a
   stable sample first waits to hear from each instrument that it could use. So a spare that's down
   then costs about two minutes.
3. Each instrument grants its own time to whoever asks first. Requests are numbered, so a late or
   repeated one does no harm. A sample that's refused waits for a random time, which grows until it
   and its rival no longer ask at once. A rescue stops waiting when its last chance to ask comes.
4. Once every slot is granted, the route goes on the card, and a robot carries the sample along it.
   That needs no more messages.
5. If an instrument on the route goes silent or is found broken, the one that has the sample books
   the remaining steps again. While there's only silence, a sample that's under way keeps its old
   slots until the new ones are confirmed.
6. If a round trip at the network's longest delay would end after a rescue's first slot starts, the
   instrument that has the sample does the rest of the chain by itself, if it can in time.

## What's proved and what's tested
It's proved that your sample starts a chain only with confirmed slots all the way to the next stable
point, and that no step begins outside your limits or during a hold. It's also proved that no
instrument is promised to two samples at once, and that a step that may have happened is done again
only after your `redo`. These rely on a few checks that the program makes as it runs, and on some
parts that are only tested, such as reading your file and writing the report.

The proofs mostly say what never happens, and a lab that booked nothing would meet them all. That
samples do get booked and rescued is only tested, in labs written by hand and in random ones. The
rest of this section gives the details.

### What the proofs rely on
The proofs are about the samples' cards and the instruments' calendars. A card is the record of a
sample's recipe, holds, slots and steps so far. No one proof covers the whole lab, so four things are
only tested:
- The lab file is read correctly, and the report is written correctly.
- Each sample gets just one card, with the right recipe and arrival time.
- Each instrument runs on every beat, and its messages are passed to and from the network.
- Nothing but a breakdown interrupts a step.

Three more are checked on every call, so that a mistake would stop the run:
- Each plan uses capable instruments, has every gap within its limits, starts no step during a hold
  and reaches a stable point. It's proved that this check is right, and that no plan gets around it.
- An instrument begins a step only if it's working, is idle and has the slot in its calendar.
- A ruling is followed only if it names a sample that's in doubt, and the action that was interrupted.

### Proved, given those
**Steps.** A step begins only in a confirmed slot, on its instrument and at its time, with confirmed
slots through to the next stable point. Every step begins within its gap. No step begins while its
sample is on hold, and none is booked to. That covers all the holds that the lab gives the sample.

**Instruments.** A calendar never promises the same time to two samples, and an instrument runs one
step at a time. One sample's old and new slots may overlap during a rescue, and only one of them is
used.

**Breakdowns.** An instrument is broken in just the minutes that the lab gives, and no step runs on
it then. A breakdown puts the sample that it was working on in doubt, and no other.

**Repeats.** A sample's steps begin in the recipe's order. One begins again only after a `redo`, and
once for each. A sample that's marked lost or discarded never begins another, and nor does one in
doubt until there's a ruling.

**Rulings.** No ruling stretches a gap. After `happened`, the next gap counts from the breakdown, and
a `redo` doesn't restart the step's gap. Each ruling that's followed is one of the lab's lines, and no
line is used twice. A run doesn't end while one is on its way. That a doubt gets the right line, at
the right time, is only tested.

**Losses.** A sample that's under way keeps a route to the next stable point, unless its step is
interrupted or an instrument is broken when its slot comes. It can spoil only after one of those. So
as long as only a breakdown interrupts a step, the network and holds alone spoil nothing.

**Messages.** An instrument asks only for the slots on its samples' cards. Its answer to a request is
what its calendar decided, and a grant is credited only to its own instrument, sample and request.
The network never makes up or changes a message. On every beat, a working instrument asks again for
each slot that its samples are waiting to be granted, whatever has been lost, unless it counts the
other instrument as silent. Judging silence is only tested.

### Proved of a model
The model in src/agreement.stet joins one real card to one real calendar. In it, an instrument keeps
each confirmed slot until that slot ends, however messages are lost, repeated or reordered. Once it
has granted the latest change to a sample's slots, it keeps no future time that the sample has given
up, and no late request brings any back.

### Only tested
The planner finds slots whenever there are any, which is tested against a search of every start time.
Keeping a plan from one beat to the next gives the same bookings as planning afresh. A run waits out a
hold, but not for a sample that has ended. A sample on hold doesn't keep those behind it waiting.

The rest is tested in random labs (src/audit.tests). They have 1 to 13 instruments, and some have
breakdowns and cuts that never end. Those that lose messages have delays of at most 200 seconds.

**Finishing.** With no faults or lost messages, samples that compete for the same instruments all
finish, with delays of up to an hour. Chance decides which goes first, so there's no fixed limit on
how long that takes. A sample that's alone in a lab with no faults finishes as soon as its holds
allow. If at most half the messages are lost, a sample in these labs is left waiting only when a step
of its next chain has no working instrument within reach of its rack. A far slower network can leave
one waiting all the same (see Limits).

**Setting out.** A stable sample chooses its slots only once each capable instrument has had its
chance to be heard. It never sets out on a route through an instrument that has gone silent, or has
just been found broken from the sample's rack.

**Asking for a rescue.** However many messages are lost, a sample in danger asks for slots as soon as
the instrument that has it knows of any. It may wait after colliding with another sample's request,
but never through its last chance to ask. It repeats each request on every beat until it's answered.
It never waits on a request that went out less than a round trip before its first slot, while the
instrument that has it is free to finish its chain.

**Getting a rescue.** If no message is lost, a sample in danger is rescued within two round trips
whenever working instruments that its rack can reach stay free for the whole rest of its chain. That
time doesn't count during a collision or the wait after one, or while a fault is too new to have been
noticed.

**Giving slots back.** A slot that's no longer wanted is always on its way to being freed. If no
message is lost, it's freed as soon as news can get to its instrument.

**Rulings.** Each doubt gets the next ruling that's written for it, on time, and the sample goes on
the right rack. Adding a ruling at the lab's end changes no message or event before it's given.

**The report.** A loss comes exactly at its limit, or at the ruling if that's later. Every line of the
report agrees with the lab and the run, including the limit that's named for a loss. Each "lost
touch", and each reason for not booking, agrees with what the instrument had been told. "No free
slot" is never given for a step that only a hold keeps from being booked.

## Limits
A sample can be lost though there was a way to save it:
- Requests go out every 15 seconds, and no more often. So heavy loss can defeat a rescue that has only
  a few minutes to spare, even while an instrument stands free.
- Two rescues that need each other's instruments may both ask on their last beat and both be lost, if
  there's too little time to part. By design, nothing breaks the tie.
- A sample may set out before a hold with no time to spare, so that one breakdown loses it. It doesn't
  stay at its stable point to leave room for a rescue.
- The robot moves samples off a broken rack to the first listed instrument that works, even one that's
  cut off, and leaves them there. They can be lost or left WAITING while all that they need is idle.
- A rescue uses no silent instrument. It won't even keep a confirmed slot on one that's only cut off.
- A sample that's under way keeps to its old route until a new one is confirmed. So it may go on toward
  an instrument that's known to be broken, when it could have waited for a repair or a slow answer.
- A rescue prefers its own instrument only when an answer couldn't come before the first slot that it
  asks for. If the answer would come by then, but after the sample sets out on its old route, the
  request is dropped. The sample can be lost further on, though its own instrument was free.

A sample can wait for longer than it has to:
- Later samples can overtake one that needs two instruments, for as long as they keep coming. The
  report gives no reason for that wait.
- On a very slow and lossy network, a run can end with a sample WAITING though every instrument works.
  That's been seen at 50% loss, with delays of 50 minutes or more and a chain through 12 instruments.

And there are two oddities:
- If a sample is left waiting, a long maximum gap that another has met can still put off the run's end.
  That changes only the last minute and the counts of messages.
- A file whose lines end in a bare carriage return is read as one line. If that begins with
  `instrument`, the run may report no samples and exit with 0.

### Speed
These times were measured on one machine, and yours may differ. A backlog of 1,000 samples on 12
instruments takes about three seconds to simulate, or up to eight if each has its own recipe or holds.
The time grows with the square of the backlog. Idle time is simulated too, at a cost that grows with
the square of the instruments: a second for two weeks on 12, and ten seconds for a day on 100. That
includes the wait for a ruling or a hold, so one of 1,000,000 minutes takes about a minute on 12.

Three kinds of lab take far longer, on 12 instruments:
- Many `cut` lines are slow, even if they touch no sample. A nightly cut of each instrument for 90
  days takes three minutes, against ten seconds with none.
- So are many resting samples that can't be rebooked after a breakdown. If 1,000 rest for two weeks
  and a third of them lose their instrument, the run takes a little over three minutes, against 10 to
  15 seconds with no breakdown.
- So is a backlog that waits for a repair. If 1,000 samples wait for 90 days, the run takes about a
  minute and a half.
