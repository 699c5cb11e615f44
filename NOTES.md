# Notes

## Open questions
- Students don't mark cut ends, so which readings are "whole" when a phase's midway length is taken?
  The program leaves out a first or last reading, unless it's the phase's longest.
- Should rule 7 reach across cycles? Three periods of `on 0.5 off 1 on 0.5 off 1.5` are taken as six
  of one flash, timed roughly, so Fl(2)3.5s isn't offered, though it fits without fault.
- Should gaps that differ by the tolerance or less be split, if one group doesn't fit? The owner's
  rule leaves them alone, so two periods of Fl(2+1)10s with gaps of 0.85, 1.4 and 1.15, 1.1 get
  Fl(2+1+1+1+1)19.5s. The alternative is to try every grouping of a cycle that was seen twice.
- Should `identify` write an unlikely label, or else none? It says that no label fits, though `match`
  finds each of these:
  - Groups that are all of one. `on 1.5 off 4 on 0.5 off 4` fits Fl(1+1)10s.
  - Groups that fit at neither the measured period nor a rounder one.
    `on 1.9 off 1.9 on 2 off 1.3 on 2 off 1.9 on 2 off 1.3 on 2 off 0.1` fits Fl(2)7.1s.
- Should a phase that's only timed in two parts get a tolerance for each? It has one, so
  `off 3.8 on 0.5 off 5.3` misses Gannet Head, though each end may be only 0.2 s short.
- Should a chart's row with only some of its lengths be matched by those? It's refused, and that
  includes a row for Fl(2+1) with one gap, which doesn't say how far apart the groups are.

## Rules that must always hold
1. The light and dark phases add up exactly to the stated period.
2. A timeline uses the lengths that I supplied, or tells me why it can't. It never hides a phase.
3. My observation matches equally well wherever in the cycle I began.
4. Every light that fits within the tolerance is reported, and no other.
5. A label that is written for my observation could have made it.
6. A label that the program writes reads back as the same light.
7. When two lengths that I timed differ by more than the tolerance, I'm never offered only the label
   that calls them equal, if the one that doesn't also fits. README.md says which are compared.
8. I'm never given a label that only repeats the groups of a shorter label that fits.

## Other rules
- A watch lasts at least one whole period. Its first and last readings may be cut short, and
  students don't mark them. So moving the same readings around can lower a longer watch's error, or
  admit a light of fewer phases: `on 2 off 1 on 8 off 1` fits Oc(2)12s, and also Oc.9s joined late.
- A charted light without lengths fits if any lengths that its label allows would.
- Quick, Morse, alternating and combined lights (Q, Mo, Al, FFl) are refused. A quick light's
  readings are labeled as flashing, as in Fl.1s.
- Times are whole milliseconds, up to a day, and a period has at most 100 flashes or eclipses.
  Heights (`m` or `ft`) and ranges have at most one decimal.
- Case matters in a label. Dots and spaces only part it, so `Fl.5s` has a period of 5 s.
- A label with no color is white. One with several is a sector light, and matches any of them.
- A blinking light's label may lack a period. It can be explained, but not drawn or charted.
- Fl and LFl are dark for longer than they're lit, and Oc is the reverse. An LFl flash lasts 2 s or
  more. An Fl flash may too.
- Gaps inside groups are equal. The gap after a group is at least 1.5 times as long, and none is
  longer than the one that ends the period.
- A timeline's last phase takes the rest of the period. If it's supplied too, it has to agree.
- A timeline says when it assumes lengths: 0.5 s for a flash, 2 s for a long one and its gap, and
  1 s for an eclipse or another gap. Groups are three gaps apart, unless each gap is supplied.
  These shrink to fit a short period, or the lengths that were supplied. If every gap is supplied,
  and the last one too, the flashes or eclipses share the time that's left.
- A chart's row gives all the lengths that its light needs, or none. One bad row refuses the chart.
- A single `on` reading, however short, is a fixed light. Lights that fit equally keep chart order.
- `identify` rounds the period to a whole or half second if the tolerance allows. Where the watch
  can be split into cycles in several ways, it gives a label for each, with customary periods first.
- A phase that's only timed at the two ends may be as long as the longer end, their sum, or anything
  between. Of those between, `identify` tries the lengths that make a customary period (1, 1.5, 2,
  2.5, 3, 4, 5, 6, 7.5, 8, 10, 12, 15, 20 or 30 s), and writes their labels after the others.
- `identify` advises a longer watch only if the labels that it writes don't all have one period.
- A midway length is rounded down to a millisecond. Each of two candidates gets the roundest period
  that fits it, from the measured one, so `on 0.2 off 0.6` is Fl.1s or Iso.0.8s. If only one fits
  like that, the other gets the same period, or else any that fits, such as 11.233 s.
- The gaps of all of a light's groups are compared together, since its label makes them all equal.
- Rule 8 holds whatever the shorter label's kind and period are, and outranks a second candidate.
  So `on 0.5 off 1 on 0.5 off 8 on 0.5 off 1 on 0.5 off 4` is Fl(2)10s cut short, and never
  Fl(2+2)16s. If no round period fits the shorter label, it gets one that does.
