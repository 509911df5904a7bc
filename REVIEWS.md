# Reviews

## 2027-01-08, at commit 2e7d358
Two bugs, both of speed. I found no panic, and no wrong route, loss or total.

### What I tried
- 30,000 random labs with holds, rulings, breakdowns, cuts, up to 85% loss and delays of up to an
  hour. A separate script checked each printed report against its lab: gaps, holds, double booking,
  each ruling's choice and time, and samples left waiting that had working instruments. All passed.
- Odd input: an empty file, CRLF and a byte-order mark, keywords as names, non-Latin names, the same
  lab twice, huge numbers and seeds, a folder, a full disk, and the program's output as its input.
- Large labs: 1,000 samples with nightly holds or with rulings, 96 samples of a 91-step chain, 300 on
  the slowest network, and 1,080 breakdowns. Each took under 20 seconds.
- The gaps that README.md and NOTES.md name. Those that could hurt are listed last.

### Bugs
Both inputs use these shell functions, for 12 instruments and a four-step recipe.

```sh
bench() {
  for a in dose react wash measure; do for i in 1 2 3; do echo "instrument $a$i can $a"; done; done
}
recipe() {
  printf 'recipe %s\nstep dose 5\nwait %s to 40\nstep react %s\n' "$@"
  printf 'wait 0 to 10\nstep wash 5\nstable\nstep measure 8\n'
}
```

**1. A backlog takes minutes if its samples have different recipes.** This is a screen of 25 resting
times by 40 reaction times, with no faults or holds.

```sh
{ bench; for i in $(seq 0 999); do
  recipe r$i $((i / 40)) $((25 + i % 40)); echo "sample s$i r$i"
done; } > sweep.lab
```

- Right: a few seconds. README.md gives about five for 1,000 longer samples on 12 instruments, and
  says that the time grows with the square of the backlog. With every sample on the middle recipe,
  r420, this lab takes 3 seconds, for as many simulated minutes and messages.
- Seen: `tmp/main sweep.lab` takes 3 minutes, and all 1,000 finish. The first 250 take 5 seconds and
  the first 500 take 29, so each doubling costs six times as much.

**2. Routine `cut` lines make a run take minutes, even if they touch no sample.** This is one sample a
day for 90 days, with the network down for ten minutes each night while the lab is empty.

```sh
{ bench; recipe r 10 45; for d in $(seq 0 1440 128160); do
  echo "sample s$d r at $((d + 540))"
  bench | while read _ name _; do echo "cut $name at $((d + 120)) until $((d + 130))"; done
done; } > cuts.lab
```

- Right: about 10 seconds, which is what it takes with no `cut` lines, or with `break` in their place.
  The report without them differs only in the count of lost messages. README.md gives a second for
  two weeks on 12 instruments, and names no cost for cuts.
- Seen: `tmp/main cuts.lab` takes nearly 3 minutes. 30 days take 21 seconds, against 3 with no cuts.

### For the owner to decide
I saw each of these, and each may be what you want. The first five use this lab, with `/` between
lines, and add to it:

    instrument m can mix / instrument o can heat / instrument s can heat
    recipe p / step mix 5 / wait 10 to 30 / step heat 20 / sample a p

1. **A loss that a hold causes doesn't name the hold.** With `hold a at 18 until 60` and
   `break o at 17`, the sample is lost with "no free slot to heat", though s is idle throughout. This
   is the open question in NOTES.md.
2. **A sample may set out before a hold with no time to spare.** With `hold a at 3 until 37`, it mixes
   at 2 and books heat for 37, its last minute. Then `break o at 36` loses it. Had it stayed at its
   stable point until the hold ended, it would have run on s.
3. **The robot moves a sample to a rack that's cut off, and leaves it there.** List
   `instrument x can idle` first, and add `cut x at 0` and `break m at 0 until 1`. The sample ends
   WAITING, though all that it needs works from minute 1. With `break m at 8` and `break o at 8` as the
   breakdowns, it's lost while s is idle.
4. **A rescue won't keep a confirmed slot on an instrument that's only cut off.** Add
   `instrument w can wash`, end the recipe with `wait 0 to 60` and `step wash 5`, and add
   `break o at 8` and `cut w at 4 until 50`. It's lost. Heat on s at 17 would have met its slot on w.
5. **A sample goes on toward an instrument that's known to be broken, when it could wait.** Leave out
   s, let m also quench, make the wait `10 to 600`, end the recipe with `wait 0 to 5` and
   `step quench 4`, and add `break m at 8 until 60`. It's moved off m at 8, heats at 17 all the same,
   and spoils at 42. It could have rested until 607.
6. **A limit that was met can set the run's last minute.** One sample runs `step mix 2000`,
   `wait 0 to 10000` and `step mix 5`, and finishes at 2007. Another waits for an instrument that's
   broken for good. The run ends at 13442, and not a day after 2007. With `step mix 1000` it ends at
   2447, a day after 1007. Only the last minute and the message counts change, but mending it would
   change what labs with no `hold` print, which the last ticket forbade.
7. **A file whose lines end in a bare carriage return is read as one line.** If that begins with
   `instrument`, the run reports no samples and exits with 0.

## 2027-01-08, second review, at commit f9d1eeb
Three more bugs: a poor plan at minute 0, a slow run, and a sample left waiting on an extreme network.
I found no panic, broken limit, double booking or step begun on hold. The code hasn't changed since
the review above, so its findings still stand.

### What I tried
- 4,000 random labs, with steps of a minute to two days, each compared with changed copies of itself:
  - With no `hold`, each printed exactly what the build from before holds (b40a15f) prints.
  - Holds that end by a sample's arrival, or begin long after its end, added only their own lines.
    Splitting, repeating and shuffling holds changed only those lines too.
  - Adding a sample that's held throughout left the others' reports alone, except in 31 labs. In all
    of those it was moved off a broken rack, which tells its new rack of the breakdown sooner.
- Lone samples with holds, against a search of every start time. Each finished as soon as it could.
- Rivals on up to 13 racks, with up to 50% loss and delays of up to an hour, and up to ten rescues
  that need each other's spares.
- Large labs: rests of a day to 90 days, 10,000 arrivals, 40 instruments, and a year of nightly
  breakdowns. But for bug 2 and item 4 below, each took under a minute, or 73 seconds for the year.
- Joiners and soft hyphens in names, other ways to write a number, and a closed standard output.

### Bugs
**1. At minute 0, a sample can get a far worse plan than the best, with no fault or lost message.**
With `/` between lines:

    instrument o can heat / instrument m can mix heat
    recipe p / step mix 1 / wait 2 to 600 / step heat 500
    sample a p / sample b p / network delays 20 to 20 seconds

- Right: the two heat side by side, and are done by about minute 508. NOTES.md says that a sample
  gets the plan that ends its chain soonest, and that ties go to the instrument that's listed first.
  That's what happens if both arrive `at 1`, or if the delay is 15 seconds.
- Seen: both are booked on m, and o is never used. b heats 506-1006, so the run takes twice as long.
  The report gives no reason.

**2. A breakdown makes a run take minutes, if many resting samples can't be rebooked.** Here 1,000
samples each rest for two weeks before they react, and one of the three reactors fails meanwhile.
`bench` is the function in the review above.

```sh
{ bench
  printf 'recipe r\nstep dose 5\nwait 20160 to 20220\nstep react 45\n'
  printf 'wait 0 to 10\nstep wash 5\nstable\nstep measure 8\n'
  seq 1000 | sed 's/.*/sample s& r/'
  echo 'break react1 at 15000'
} > aged.lab
```

- Right: about 16 seconds, which is what it takes without the `break` line, for the same 35,210
  simulated minutes and slightly more messages. README.md names no cost for a rescue that waits.
- Seen: `tmp/main aged.lab` takes over 5 minutes, and reports 332 lost. With 600 samples,
  `wait 10080 to 10140` and the breakdown at 9000, it takes 54 seconds, against 6 without it.

**3. A lone sample is left WAITING at 50% loss, though every instrument works.** This takes the
slowest network, and a chain through a dozen instruments, so few users will meet it.

```sh
{ for i in $(seq 13); do echo "instrument i$i can a$i"; done
  printf 'recipe r\nstep a1 20\n'
  for i in $(seq 2 13); do printf 'wait 0 to 5\nstep a%s 20\n' $i; done
  printf 'sample s r\nnetwork loses 50%%\nnetwork delays 3600 to 3600 seconds\n'
} > line.lab
```

- Right: it finishes. README.md says, of labs with up to 13 instruments, that "if at most half the
  messages are lost, a sample is left waiting only when a step of its next chain has no working
  instrument within reach". It does finish, at 57918, if `cut i13 at 200000 until 200001` keeps the
  run going.
- Seen: `tmp/main line.lab` ends at minute 24000 with "WAITING at a stable point, as a1 wasn't
  booked". So do 10 of the seeds from 1 to 20, or 3 of them with 12 instruments or a delay of 3,000
  seconds. None does with 10 instruments, a delay of 2,400 seconds or 40% loss.

### For the owner to decide
1. **A rescue asks an instrument that can't answer in time, while the one that has the sample is idle
   and could do the step.** This sample is lost, with "s didn't confirm in time". If m is listed
   before s, it's saved.

       instrument o can heat / instrument s can heat / instrument m can mix heat
       recipe p / step mix 5 / wait 10 to 14 / step heat 20 / sample a p at 10
       break o at 30 / network delays 180 to 180 seconds

2. **Later samples can overtake one that needs two instruments, for as long as they keep coming.** Add
   100 more samples each of `mixed` and `heated` to this lab. Then a, which needs ten minutes, starts
   at 3027, after all 200 of them. Its only reason is one refusal at minute 0.

       instrument m can mix / instrument o can heat
       recipe both / step mix 5 / wait 0 to 2 / step heat 5
       recipe mixed / step mix 30 / recipe heated / step heat 30
       sample h0 heated / sample a both

3. **A comma or a typo after `can` is taken without warning, if another instrument has the action.**
   In the first review's small lab, write `instrument s can heat, dry` and add `break o at 8`. The
   action is read as `heat,`, and the sample is lost with "no instrument that can heat is answering".
4. **A backlog that waits for a repair is slow to simulate.** On `bench`, with the first review's
   `recipe r 10 45`, 1,000 samples take a minute if all three washers are broken for the first 90
   days. They take 9 seconds if they just arrive 90 days late.
