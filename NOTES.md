# Notes

## Open questions
- Should quick labels be chosen and placed by the likeliest label's period before it's rounded, or
  after? It's before, so that rounding changes nothing but periods. `off 0.7 on 0.4 off 0.75 on 0.6`
  gets `Iso.1s` and then `Q`, since that was `Iso.1.3s`, and `Q(4)6.8s` can come with `Fl(4)6.5s`.
  The other way, `Q` would come first, and `Q(4)` would be lost.

## Rules that must always hold
Each holds for quick lights as it does for the others.
1. The light and dark phases add up exactly to the stated period.
2. A timeline uses the lengths that I supplied, or tells me why it can't. It never hides a phase.
3. My observation matches equally well wherever in the cycle I began.
4. Every light that fits within the tolerance is reported, and no other.
5. A label that is written for my observation could have made it.
6. A label that the program writes reads back as the same light.
7. When two lengths that I timed differ by more than the tolerance, I'm never offered only the label
   that calls them equal, if the one that doesn't also fits. README.md says which are compared.
8. I'm never given a label that only repeats the groups of a shorter label that fits.
9. A faultless watch of a cardinal mark, wherever it starts and however short, never gets another
   mark's side.
10. Every cardinal label that fits my readings is written.
11. A bar that's drawn with `--width` has exactly that many cells.
12. Two timelines that differ only in their width list the same phases and totals.
13. Six readings that total 15 s or less get the same `(2+1)` label, or none, whichever phase comes
    first.
14. A length that I give on the command line is used, or I'm told why not.

## Other rules
- A watch lasts at least one whole period. Its first and last readings may be cut short, and
  students don't mark them. So moving the same readings around can lower a longer watch's error, or
  admit a light of fewer phases: `on 2 off 1 on 8 off 1` fits Oc(2)12s, and also Oc.9s joined late.
- A phase that's only timed in two parts, at the watch's ends, has one tolerance for both. So
  `off 3.8 on 0.5 off 5.3` misses Gannet Head.
- A charted light without lengths fits if any lengths that its label allows would.
- Interrupted quick, ultra quick, Morse, alternating and combined lights (IQ, UQ, Mo, Al, FFl) are
  refused.
- Q and VQ are continuous, or have one group of two or more. Only such a group may have +LFl.
- Times are whole milliseconds, up to a day, and a period has at most 100 flashes or eclipses,
  counting that of +LFl. Heights (`m` or `ft`) and ranges have at most one decimal.
- Case matters in a label. Dots and spaces only part it, so `Fl.5s` has a period of 5 s.
- A label with no color is white. One with several is a sector light, and matches any of them.
- A blinking light's label may lack a period. It can be explained, but not drawn or charted,
  unless it's a continuous Q or VQ. That one's period is its beat, and any other is refused.
- Fl and LFl are dark for longer than they're lit, and Oc is the reverse. An LFl flash lasts 2 s or
  more. An Fl flash may too.
- Gaps inside groups are equal. The gap after a group is at least 1.5 times as long, and none is
  longer than the one that ends the period.
- Quick flashes are equal, and no longer than a gap. A flash and a gap make a beat: over 0.75 s and
  up to 1.2 s for Q, and over 0.375 s and up to 0.75 s for VQ. With +LFl, the group is followed by
  one ordinary gap, a flash of 2 s or more, and a darkness longer than that flash.
- A timeline's last phase takes the rest of the period. If it's supplied too, it has to agree.
- A timeline says when it assumes lengths: 0.5 s for a flash, 2 s for a long one and its gap, and
  1 s for an eclipse or another gap. An assumed gap is no shorter than the first flash or eclipse,
  if there's room. Groups are three gaps apart, unless each gap is supplied. These shrink to fit a
  short period, or the lengths that were supplied. If every gap is supplied, and the last one too,
  the flashes or eclipses share the time that's left.
- A quick light's timeline assumes 0.3 s on and 0.7 off for Q, 0.2 and 0.3 for VQ, and 2 s for a
  long flash. Each moves as little as the period and the supplied lengths allow: the quick flash is
  settled first, then the gap, then the long flash. It's refused only if no timing is possible.
- If `--width` leaves no cell for the last phase, cells are taken back one at a time until it has
  one. Each comes from the run of two or more that's furthest over its share, the latest if they tie.
- A chart's row gives all the lengths that its light needs, or none. One bad row refuses the chart.
  With +LFl it needs the long flash's, and a continuous light without a period needs its gap.
- A column whose name has several of `flash`, `eclipse` and `gap` is told each as a possible name.
  A header that repeats a name, or lacks `name` or `label`, is refused for that first.
- A single `on` reading, however short, is a fixed light. Lights that fit equally keep chart order.
- Where a watch can be split into cycles in several ways, `identify` gives a label for each, with
  customary periods first. That's judged before README.md's last rounding.
- A phase that's only timed at the two ends may be as long as the longer end, their sum, or anything
  between. Of those between, `identify` tries the lengths that make a customary period (1, 1.5, 2,
  2.5, 3, 4, 5, 6, 7.5, 8, 10, 12, 15, 20 or 30 s), and writes their labels after the others.
- `identify` advises timing more periods only if two of the labels that it writes state different
  periods.
- `identify` doesn't write unlikely labels, even if no other fits: groups that are all of one, as in
  Fl(1+1)10s, or groups that fit at neither the measured period nor a rounder one.
- A first or last reading counts as whole only if it's its phase's longest.
- Lengths aren't compared across cycles, and gaps within the tolerance of each other aren't split,
  even if one group doesn't fit.
- A midway length is rounded down to a millisecond. Each of two candidates gets the roundest period
  that fits it, from the measured one, so `on 0.2 off 0.6` is Fl.1s or Iso.0.8s. If only one fits
  like that, the other gets the same period, or else any that fits, such as 11.233 s. The last
  rounding may then move it.
- The gaps of all of a light's groups are compared together, since its label makes them all equal.
- Rule 8 holds whatever the shorter label's kind and period are, and outranks a second candidate.
  So `on 0.5 off 1 on 0.5 off 8 on 0.5 off 1 on 0.5 off 4` is Fl(2)10s cut short, and never
  Fl(2+2)16s. If no round period fits the shorter label, it gets one that does.
- A side is named by the first label, even if an `Fl` label fits better.
- A quick label's gaps get no comparison of their own for rule 7. So
  `on 0.1 off 0.7 on 0.1 off 8.45 on 0.35 off 1` gets Q(3)10s, Fl(2)10s and Fl(3)11s, and no Fl(1+2).
