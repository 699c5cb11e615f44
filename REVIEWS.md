# Reviews

## 2027-01-08, at d706544

I ran the built program on over 150,000 drawn inputs: timelines against a separate model of the bar
and its times, true lengths with some left out, faultless and rough watches of known lights and
cardinal marks, and junk. By hand I tried odd labels and widths, damaged, doubled, linked and piped
charts, 200,000 readings and 100,000 lights. Nothing panicked or was slow. I found no bug in
`explain`, `timeline`, `match` or `chart`, and no cardinal mark got another's side, even with
readings 0.2 s off.

### Bugs

**1. A faultless period can get only the wrong label, depending on where it began.** These are the
lengths that `timeline 'Fl(2+1)6s'` lists, from its second flash:

    identify on 0.5 off 1.8 on 0.5 off 2.1 on 0.5 off 0.6

- Right: `Fl(2+1)6s` is among the labels. SPEC.md says that it doesn't matter where in the cycle an
  observation began, and NOTES.md that each way to split a watch into cycles gets a label. `match`
  has `Fl(2+1)6s` off by 0 s, and `Fl.2.5s` off by 0.15 s.
- Got: only `Fl.2.5s`, with no advice to time more. Starting at `off 0.6` does the same. The other
  four phases give `Fl(2+1)6s` first.
- README.md's limit on "readings that could be one phase timed again" comes close, but these
  darknesses run from 0.6 s to 2.1 s. NOTES.md lets a cut end admit a light of fewer phases as well,
  and not in place of the true one. Watches of 9 s got the label from all 60 starts that I tried.

**2. A period is left unrounded though a whole second fits.** This is small, and rare.

    identify on 1.2 off 1.2 on 0.9 off 1.1

- Right: `Iso.2s`. NOTES.md says that the period is rounded to a whole or half second if the
  tolerance allows. The measured period is 2.25 s, and `match` finds Ferry Ramp, `Iso.2s`, off by
  0.2 s.
- Got: only `Iso.2.3s`. With a worse reading, 0.8 for 0.9, it does write `Iso.2s`.

### For the owner to decide

Each of these follows a written rule or limit, but could mislead a student.

- **A light that isn't a cardinal mark can be given a side.** Two faultless periods of `Fl(3)10s`,
  `on 0.5 off 0.8 on 0.5 off 0.8 on 0.5 off 6.9`, get "pass east of it". So does one of `Q(3)15s`,
  `off 6 on 0.3 off 0.7 on 0.3 off 0.7 on 0.3 off 6.7`. The true label follows, but the side is
  stated as a fact. Should it be?
- **A label that only just fits can hide one that fits exactly.** One faultless period of
  `Fl(2)5s`, `off 1.5 on 0.5 off 1 on 0.5 off 1.5`, gets only `Fl.2s`, with no advice to time more.
  So do three of `on 0.5 off 1 on 0.5 off 1.5`.
- **`Q(2)` is never written.** Three faultless periods of `Q(2)6s`,
  `on 0.3 off 0.7 on 0.3 off 4.7`, get only `Fl(2)6s`.
- **A watch of under a period gets a sure answer,** though a student can't know the period yet. One
  group of Three Sisters, `on 0.5 off 2 on 0.5 off 2 on 0.5`, matches only Oyster Farm. One flash of
  Fairway Buoy, `on 2`, is `F`, and matches the two piers.
- **A bar can look like another light.** `timeline 'Fl(5)15s' --flash 0.5 --gap 2 --width 20` draws
  `█···█···█···█···█···`, with no group, and the 4.5 s darkness as long as a 2 s gap. README.md gives
  that limit, but not that groups can merge: `'Fl(2+1)15s' --flash 0.5 --gap 0.5,1.5 --width 14`
  draws `█·█·█·········`, like `Fl(3)`. So does `'Fl(2+1)30s' --flash 0.3 --gap 0.3,0.7` at the usual
  width. Should the timeline warn?
- **A label that no timing allows can be charted.** `Q(9)5s`, a slip for `Q(9)15s`, is explained and
  is listed by `chart`, but can never match. `timeline` does refuse it.
- **A phase timed in two parts has one tolerance.** `off 3.8 on 0.5 off 5.3` misses Gannet Head,
  though each end may be only 0.2 s short. You've settled this, and the message does suggest a wider
  tolerance.

## 2027-01-08, at becd8e0

I looked where the review above didn't, with over 130,000 drawn inputs: watches of up to ten periods,
`Oc`, `LFl` and composite lights, tolerances from 0.1 s to a day, readings with no rhythm, and rule 7
for gaps, with `match` as the judge of what fits. I also fed the lengths that `timeline` assumes to
`identify` from each phase. By hand I tried one bad reading among good ones, charts as spreadsheets
save them, repeated options, and more odd labels. Nothing panicked or was slow, and I found no bug in
`explain`, `match` or `chart`.

### Bugs

Both bugs above are still there. The first has more cases, such as these faultless periods of the
lengths that `timeline` lists. Each gets one wrong label, and no advice to time more:

    identify off 1 on 0.5 off 3 on 0.5 off 3.5 on 0.5    # Fl(2+1)9s, but gets only Fl.4s
    identify on 1 off 1 on 3 off 1 on 3 off 1            # Oc(2+1)10s, but gets only Oc.4s

**3. A timeline assumes longer gaps than NOTES.md says.** This is small, and it may be the note
that's wrong.

    timeline 'Oc(2)20s' --eclipse 3

- Right: phases of 3, 1, 3 and 13 s. NOTES.md says that a gap is assumed to be 1 s, or 2 s after a
  long flash, and only that these shrink. There's room for it: `--gap 1` is accepted.
- Got: 3, 3, 3 and 11 s, "with usual gap lengths". Likewise `'Fl(2+1)20s' --flash 1.5` gets 1.5 s and
  4.5 s for 1 s and 3 s, and `'LFl(2)30s' --flash 3` gets 3 s for 2 s.

### For the owner to decide

None of these breaks a written rule, but each could mislead a student. The first is the likeliest.

- **One slip can turn an ordinary light into one that no chart has.** Two periods of `Fl(2)10s` with
  each long darkness 0.3 s off, `on 0.5 off 1 on 0.5 off 7.7 on 0.5 off 1 on 0.5 off 8.3`, get only
  `Fl(2+2)20s`, with no doubt shown. With `--tolerance 0.3` they get `Fl(2)10s`. Three periods with
  one reading 0.6 s off get `Fl(2+2+2)30.5s`, and an east cardinal mark gets `Fl(3+3+3)30.5s`. Those
  are told to time more periods, but ten with that one slip get ten groups. Rule 8 allows it, since
  the shorter label doesn't quite fit. A single flash with such a slip is told to raise
  `--tolerance`. Should these be too?
- **Readings that are all within the tolerance can miss the true label.** Lantern Point, `Oc(2)12s`,
  with each reading 0.1 s long, `on 8.1 off 1.1 on 2.1 off 1.1`, gets only `Oc(2)12.5s`. Fairway Buoy,
  `LFl.10s`, as `off 8 on 1.8`, gets only `Fl.10s`. `match` finds both. And `Fl(4)10s`, within 0.2 s,
  `on 0.6 off 5.2 on 0.7 off 0.8 on 0.6 off 1.2 on 0.4 off 1.2 on 0.5 off 4.8 on 0.6 off 0.8 on 0.7`,
  gets `Fl(2+1+1+2)17.5s` and three more, none of them `Fl(4)`.
- **A period is never checked over a long watch,** since only each phase has a tolerance. Twenty
  faultless periods of 9 s, `on 0.3 off 0.5 on 0.3 off 0.5 on 0.3 off 7.1`, match East Shoal,
  `Q(3)10s`, "off by 0.167 s", though it would have taken 200 s and not 180. `identify` offers that
  label too, and so still says "Time more than two whole periods to be sure".
- **A chart's lengths are dropped without a word if their columns have other names.** Under the
  header `name,label,flash (s),gap (s)`, the row `A,Fl(2)10s,0.5,1` matches
  `on 1.5 off 2 on 1.5 off 5`, off by 0 s. Only `chart` shows that its timing is "not given".
- **An option that's given twice loses its first value.**
  `timeline 'Fl(2)10s' --flash 0.5 --flash 1 --gap 1` draws two flashes of 1 s. That's common in
  commands, but rule 2 says that supplied lengths are used or refused.
- **"Usual" lengths may be far from usual.** `timeline Fl.10s --gap 7` draws a 3 s flash, which is
  the only one possible, but is headed "with usual flash lengths".
