# Notes

## Open questions
- SPEC.md doesn't say how long a student watches. The program takes it that a watch lasts at least
  one whole period, and may start and stop anywhere, even partway through a phase. Without that,
  `on 0.5 off 3.5` would fit nearly every flashing light.
- A chart label gives no flash lengths. Where a chart doesn't supply them either, a light fits if
  any lengths that its label allows would fit.

## Rules that must always hold
1. The light and dark phases add up exactly to the stated period.
2. A timeline uses the lengths that I supplied, or tells me why it can't. It never hides a phase.
3. My observation matches equally well wherever in the cycle I began.
4. Every light that fits within the tolerance is reported, and no other.
5. A label that is written for my observation could have made it.
6. A label that the program writes reads back as the same light.
