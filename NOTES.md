# Notes

## Open questions about the spec
- **Who settles a step that may have happened?** The spec only forbids repeating it automatically.
  Here the sample is set aside for a chemist, and the run doesn't simulate the chemist's answer.
- **May a rescue take a slot that was promised to another sample?** Here it may not, even if the
  other sample is stable. A promise is kept until it's given back.
- **What does a breakdown take with it?** Here the instrument stops working and goes silent, with no
  warning. Its calendar survives, and the samples waiting on its rack can still be picked up.

## Rules that must always hold
1. My sample leaves a stable point only with confirmed slots all the way to the next one.
2. Every slot booked for my sample is on a capable instrument, for the step's whole length, and
   every gap between them is within my minimum and maximum.
3. No instrument is promised to two samples at once.
4. A step that may have happened to my sample is never done to it again.
5. A bad network can delay my sample, but only a breakdown can spoil it.
6. If my sample spoils, I'm told which limit it missed, and it's never worked on afterward.
