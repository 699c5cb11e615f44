# Reviews

## 2027-01-08, at d706544

I ran the built program on over 150,000 drawn inputs: timelines against a separate model of the bar
and its times, true lengths with some left out, faultless and rough watches of known lights and
cardinal marks, and junk. By hand I tried odd labels and widths, damaged, doubled, linked and piped
charts, 200,000 readings and 100,000 lights. Nothing panicked or was slow. I found no bug in
`explain`, `timeline`, `match` or `chart`, and no cardinal mark got another's side, even with
readings 0.2 s off.

### Bugs

**1. A faultless period can get only the wrong label, depending on where it began.** These are the
lengths that `timeline 'Fl(2+1)6s'` lists, from its second flash:

    identify on 0.5 off 1.8 on 0.5 off 2.1 on 0.5 off 0.6

- Right: `Fl(2+1)6s` is among the labels. SPEC.md says that it doesn't matter where in the cycle an
  observation began, and NOTES.md that each way to split a watch into cycles gets a label. `match`
  has `Fl(2+1)6s` off by 0 s, and `Fl.2.5s` off by 0.15 s.
- Got: only `Fl.2.5s`, with no advice to time more. Starting at `off 0.6` does the same. The other
  four phases give `Fl(2+1)6s` first.
- README.md's limit on "readings that could be one phase timed again" comes close, but these
  darknesses run from 0.6 s to 2.1 s. NOTES.md lets a cut end admit a light of fewer phases as well,
  and not in place of the true one. Watches of 9 s got the label from all 60 starts that I tried.

**2. A period is left unrounded though a whole second fits.** This is small, and rare.

    identify on 1.2 off 1.2 on 0.9 off 1.1

- Right: `Iso.2s`. NOTES.md says that the period is rounded to a whole or half second if the
  tolerance allows. The measured period is 2.25 s, and `match` finds Ferry Ramp, `Iso.2s`, off by
  0.2 s.
- Got: only `Iso.2.3s`. With a worse reading, 0.8 for 0.9, it does write `Iso.2s`.

### For the owner to decide

Each of these follows a written rule or limit, but could mislead a student.

- **A light that isn't a cardinal mark can be given a side.** Two faultless periods of `Fl(3)10s`,
  `on 0.5 off 0.8 on 0.5 off 0.8 on 0.5 off 6.9`, get "pass east of it". So does one of `Q(3)15s`,
  `off 6 on 0.3 off 0.7 on 0.3 off 0.7 on 0.3 off 6.7`. The true label follows, but the side is
  stated as a fact. Should it be?
- **A label that only just fits can hide one that fits exactly.** One faultless period of
  `Fl(2)5s`, `off 1.5 on 0.5 off 1 on 0.5 off 1.5`, gets only `Fl.2s`, with no advice to time more.
  So do three of `on 0.5 off 1 on 0.5 off 1.5`.
- **`Q(2)` is never written.** Three faultless periods of `Q(2)6s`,
  `on 0.3 off 0.7 on 0.3 off 4.7`, get only `Fl(2)6s`.
- **A watch of under a period gets a sure answer,** though a student can't know the period yet. One
  group of Three Sisters, `on 0.5 off 2 on 0.5 off 2 on 0.5`, matches only Oyster Farm. One flash of
  Fairway Buoy, `on 2`, is `F`, and matches the two piers.
- **A bar can look like another light.** `timeline 'Fl(5)15s' --flash 0.5 --gap 2 --width 20` draws
  `█···█···█···█···█···`, with no group, and the 4.5 s darkness as long as a 2 s gap. README.md gives
  that limit, but not that groups can merge: `'Fl(2+1)15s' --flash 0.5 --gap 0.5,1.5 --width 14`
  draws `█·█·█·········`, like `Fl(3)`. So does `'Fl(2+1)30s' --flash 0.3 --gap 0.3,0.7` at the usual
  width. Should the timeline warn?
- **A label that no timing allows can be charted.** `Q(9)5s`, a slip for `Q(9)15s`, is explained and
  is listed by `chart`, but can never match. `timeline` does refuse it.
- **A phase timed in two parts has one tolerance.** `off 3.8 on 0.5 off 5.3` misses Gannet Head,
  though each end may be only 0.2 s short. You've settled this, and the message does suggest a wider
  tolerance.
