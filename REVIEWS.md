# Reviews

## 2027-01-08, at commit 2e7d358
Two bugs, both of speed. I found no panic, and no wrong route, loss or total.

### What I tried
- 30,000 random labs with holds, rulings, breakdowns, cuts, up to 85% loss and delays of up to an
  hour. A separate script checked each printed report against its lab: gaps, holds, double booking,
  each ruling's choice and time, and samples left waiting that had working instruments. All passed.
- Odd input: an empty file, CRLF and a byte-order mark, keywords as names, non-Latin names, the same
  lab twice, huge numbers and seeds, a folder, a full disk, and the program's output as its input.
- Large labs: 1,000 samples with nightly holds or with rulings, 96 samples of a 91-step chain, 300 on
  the slowest network, and 1,080 breakdowns. Each took under 20 seconds.
- The gaps that README.md and NOTES.md name. Those that could hurt are listed last.

### Bugs
Both inputs use these shell functions, for 12 instruments and a four-step recipe.

```sh
bench() {
  for a in dose react wash measure; do for i in 1 2 3; do echo "instrument $a$i can $a"; done; done
}
recipe() {
  printf 'recipe %s\nstep dose 5\nwait %s to 40\nstep react %s\n' "$@"
  printf 'wait 0 to 10\nstep wash 5\nstable\nstep measure 8\n'
}
```

**1. A backlog takes minutes if its samples have different recipes.** This is a screen of 25 resting
times by 40 reaction times, with no faults or holds.

```sh
{ bench; for i in $(seq 0 999); do
  recipe r$i $((i / 40)) $((25 + i % 40)); echo "sample s$i r$i"
done; } > sweep.lab
```

- Right: a few seconds. README.md gives about five for 1,000 longer samples on 12 instruments, and
  says that the time grows with the square of the backlog. With every sample on the middle recipe,
  r420, this lab takes 3 seconds, for as many simulated minutes and messages.
- Seen: `tmp/main sweep.lab` takes 3 minutes, and all 1,000 finish. The first 250 take 5 seconds and
  the first 500 take 29, so each doubling costs six times as much.

**2. Routine `cut` lines make a run take minutes, even if they touch no sample.** This is one sample a
day for 90 days, with the network down for ten minutes each night while the lab is empty.

```sh
{ bench; recipe r 10 45; for d in $(seq 0 1440 128160); do
  echo "sample s$d r at $((d + 540))"
  bench | while read _ name _; do echo "cut $name at $((d + 120)) until $((d + 130))"; done
done; } > cuts.lab
```

- Right: about 10 seconds, which is what it takes with no `cut` lines, or with `break` in their place.
  The report without them differs only in the count of lost messages. README.md gives a second for
  two weeks on 12 instruments, and names no cost for cuts.
- Seen: `tmp/main cuts.lab` takes nearly 3 minutes. 30 days take 21 seconds, against 3 with no cuts.

### For the owner to decide
I saw each of these, and each may be what you want. The first five use this lab, with `/` between
lines, and add to it:

    instrument m can mix / instrument o can heat / instrument s can heat
    recipe p / step mix 5 / wait 10 to 30 / step heat 20 / sample a p

1. **A loss that a hold causes doesn't name the hold.** With `hold a at 18 until 60` and
   `break o at 17`, the sample is lost with "no free slot to heat", though s is idle throughout. This
   is the open question in NOTES.md.
2. **A sample may set out before a hold with no time to spare.** With `hold a at 3 until 37`, it mixes
   at 2 and books heat for 37, its last minute. Then `break o at 36` loses it. Had it stayed at its
   stable point until the hold ended, it would have run on s.
3. **The robot moves a sample to a rack that's cut off, and leaves it there.** List
   `instrument x can idle` first, and add `cut x at 0` and `break m at 0 until 1`. The sample ends
   WAITING, though all that it needs works from minute 1. With `break m at 8` and `break o at 8` as the
   breakdowns, it's lost while s is idle.
4. **A rescue won't keep a confirmed slot on an instrument that's only cut off.** Add
   `instrument w can wash`, end the recipe with `wait 0 to 60` and `step wash 5`, and add
   `break o at 8` and `cut w at 4 until 50`. It's lost. Heat on s at 17 would have met its slot on w.
5. **A sample goes on toward an instrument that's known to be broken, when it could wait.** Leave out
   s, let m also quench, make the wait `10 to 600`, end the recipe with `wait 0 to 5` and
   `step quench 4`, and add `break m at 8 until 60`. It's moved off m at 8, heats at 17 all the same,
   and spoils at 42. It could have rested until 607.
6. **A limit that was met can set the run's last minute.** One sample runs `step mix 2000`,
   `wait 0 to 10000` and `step mix 5`, and finishes at 2007. Another waits for an instrument that's
   broken for good. The run ends at 13442, and not a day after 2007. With `step mix 1000` it ends at
   2447, a day after 1007. Only the last minute and the message counts change, but mending it would
   change what labs with no `hold` print, which the last ticket forbade.
7. **A file whose lines end in a bare carriage return is read as one line.** If that begins with
   `instrument`, the run reports no samples and exits with 0.
