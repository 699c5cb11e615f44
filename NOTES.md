# Notes

## Open questions
There are none.

## Rules that must always hold
1. The light and dark phases add up exactly to the stated period.
2. A length that I give on the command line is used, or I'm told why not.
3. A timeline never hides a phase. With `--width`, its bar has exactly that many cells, and it lists
   the same phases and totals as at any other width.
4. My observation matches equally well wherever in the cycle I began. Six readings that total 15 s
   or less also get the same `(2+1)` label, or none, whichever phase comes first.
5. Every light that fits within the tolerance is reported, and no other.
6. A label that is written for my observation could have made it.
7. A label that the program writes reads back as the same light.
8. When two lengths that I timed differ by more than the tolerance, I'm never offered only the label
   that calls them equal, if the one that doesn't also fits. README.md says which are compared.
9. I'm never given a label that only repeats the groups of a shorter label that fits.
10. Every cardinal label that fits my readings is written.
11. A faultless watch of a cardinal mark, wherever it starts and however short, never gets another
    mark's side.

## Other rules

### Labels
- Interrupted quick, ultra quick, Morse, alternating and combined lights (IQ, UQ, Mo, Al, FFl) are
  refused.
- A quick light's group has two flashes or more.
- Times are whole milliseconds, up to a day, and a period has at most 100 flashes or eclipses,
  counting that of +LFl. Heights (`m` or `ft`) and ranges have at most one decimal.
- Case matters in a label. Dots and spaces only part it, so `Fl.5s` has a period of 5 s.
- A label with no color is white. One with several is a sector light, and matches any of them.
- A blinking light's label may lack a period. It can be explained, but not drawn or charted,
  unless it's a continuous Q or VQ. That one's period is its beat, and any other is refused.

### The timings that a label allows
- Fl and LFl are dark for longer than they're lit, and Oc is the reverse. An LFl flash lasts 2 s or
  more. An Fl flash may too.
- Gaps inside groups are equal. The gap after a group is at least 1.5 times as long, and none is
  longer than the one that ends the period.
- Quick flashes are equal, and no longer than a gap. With +LFl, the group is followed by one
  ordinary gap, a flash of 2 s or more, and a darkness longer than that flash.

### Timelines
- The last phase takes the rest of the period. If it's supplied too, it has to agree.
- The assumed lengths are 0.5 s for a flash, 2 s for a long one and its gap, and 1 s for an eclipse
  or another gap. An assumed gap is no shorter than the first flash or eclipse, if there's room.
  Groups are three gaps apart, unless each gap is supplied. These shrink to fit a short period, or
  the lengths that were supplied. If every gap is supplied, and the last one too, the flashes or
  eclipses share the time that's left.
- A quick light's timeline assumes 0.3 s on and 0.7 off for Q, 0.2 and 0.3 for VQ, and 2 s for a
  long flash. Each moves as little as the period and the supplied lengths allow: the quick flash is
  settled first, then the gap, then the long flash.
- If `--width` leaves no cell for the last phase, cells are taken back one at a time until it has
  one. Each comes from the run of two or more that's furthest over its share, the latest if they tie.

### Charts
- A row gives all the lengths that its light needs, or none. A continuous light without a period
  needs its gap. One bad row refuses the chart.
- A column whose name has several of `flash`, `eclipse` and `gap` is told each as a possible name.
  A header that repeats a name, or lacks `name` or `label`, is refused for that first.

### Watches
- A single `on` reading, however short, is a fixed light.
- Students don't mark the readings that were cut short. So moving the same readings around can lower
  a longer watch's error, or admit a light of fewer phases: `on 2 off 1 on 8 off 1` fits Oc(2)12s,
  and also Oc.9s joined late.

### The labels that `identify` writes
- Where a watch can be divided into cycles in several ways, there's a label for each, with customary
  periods first (1, 1.5, 2, 2.5, 3, 4, 5, 6, 7.5, 8, 10, 12, 15, 20 or 30 s).
- That order is settled before the last rounding, and so are the choice and the place of quick
  labels. `off 0.7 on 0.4 off 0.75 on 0.6` gets Iso.1s and then Q, since that was Iso.1.3s, and
  Q(4)6.8s can come with Fl(4)6.5s.
- A phase that's only timed at the two ends may be as long as the longer end, their sum, or anything
  between. Of those between, the lengths that make a customary period are tried, and their labels
  come after the others.
- Timing more periods is advised only if two of the labels state different periods.
- Unlikely labels aren't written, even if no other fits: groups that are all of one, as in
  Fl(1+1)10s, or groups that fit at neither the measured period nor a rounder one.
- A midway length is rounded down to a millisecond. For it, a first or last reading counts as whole
  only if it's its phase's longest.
- Lengths aren't compared across cycles, and gaps within the tolerance of each other aren't split,
  even if one group doesn't fit. The gaps of all of a light's groups are compared together, since
  its label makes them all equal.
- A quick label's gaps get no comparison of their own for rule 8. So
  `on 0.1 off 0.7 on 0.1 off 8.45 on 0.35 off 1` gets Q(3)10s, Fl(2)10s and Fl(3)11s, and no Fl(1+2).
- Each of two candidates gets the roundest period that fits it, from the measured one, so
  `on 0.2 off 0.6` is Fl.1s or Iso.0.8s. If only one fits like that, the other gets the same period,
  or else any that fits, such as 11.233 s. The last rounding may then move it.
- Rule 9 holds whatever the shorter label's kind and period are, and outranks a second candidate.
  So `on 0.5 off 1 on 0.5 off 8 on 0.5 off 1 on 0.5 off 4` is Fl(2)10s cut short, and never
  Fl(2+2)16s. If no round period fits the shorter label, it gets one that does.
