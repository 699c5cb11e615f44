// Cardinal marks, whose lights show which side of a danger is safe.
part proofs/cardinal

import ./cycle { Cycle }
import ./fitting { could_make }
import ./label { GroupSize, Kind, Label }
import ./observation { Observation, fits, fits_from }
import ./quick_timing
import ./rhythm { Rhythm, allows, is_rhythm_of }
import ./seconds { Millis }

pub table Side | quick_flashes: GroupSize | quick_period: Millis? | very_quick_period: Millis? {
  north        | 1                        | none                  | none
  east         | 3                        | 10_000                | 5000
  south        | 6                        | 15_000                | 10_000
  west         | 9                        | 15_000                | 10_000
}

// The claims' own list of the cardinal lights. South's group counts its long flash.
pub spec fn is_cardinal(rhythm: Rhythm, side: Side) -> Bool {
  is_q = rhythm.kind is :quick
  (is_q or rhythm.kind is :very_quick) and rhythm.ends_long == (side is :south) and match side {
    :north => rhythm.groups == [1]
    :east => rhythm.groups == [3] and rhythm.period == if is_q { 10_000 } else { 5000 }
    :south => rhythm.groups == [7] and rhythm.period == if is_q { 15_000 } else { 10_000 }
    :west => rhythm.groups == [9] and rhythm.period == if is_q { 15_000 } else { 10_000 }
  }
}

// Those, leaving out a north light that states its beat.
pub spec fn is_one_of_eight(rhythm: Rhythm) -> Bool {
  any side: Side {
    is_cardinal(rhythm, side) and (side is not :north or rhythm.period is none)
  }
}

// Part of a south light can look like an east or a north one, so a watch has to be this long to
// show a side.
pub const longest_period = 15_000

// Each side has a quick label and a very quick one.
fn Side.rhythm(self, kind: Kind) -> Rhythm {
  require kind.is_quick()

  ends_long = self is :south
  Rhythm {
    kind,
    groups: [if ends_long { @quick_flashes + 1 } else { @quick_flashes }],
    ends_long,
    period: if kind is :quick { @quick_period } else { @very_quick_period },
  }
}

// All eight, with Q before VQ, and then the fewest flashes first.
pub fn rhythms() -> List<Rhythm> {
  claim every rhythm: Rhythm {
    if is_one_of_eight(rhythm) { result.has(rhythm) }
  }

  Side.all.map(side => side.rhythm(:quick)) + Side.all.map(side => side.rhythm(:very_quick))
}

// A cardinal mark's light is only white. Its label may leave the period out, and north's may state
// its beat.
pub fn side_of(light: Label) -> Side? {
  claim every rhythm: Rhythm {
    every side: Side {
      if is_rhythm_of(rhythm, light) {
        (result == side)
          == (is_cardinal(rhythm, side) and every color in light.colors { color is :white })
      }
    }
  }

  if not light.kind.is_quick() or light.colors.any(color => color is not :white) { return none }

  for side in Side.all {
    usual = side.rhythm(light.kind).label()
    has_period = light.period is none or side is :north or light.period == usual.period
    if light.groups == usual.groups and light.ends_long == usual.ends_long and has_period {
      return side
    }
  }

  none
}

pub fn Side.sentence(self) -> Text {
  article = if self is :east { "an" } else { "a" }
  "This is the light of {article} {@name} cardinal mark: pass {@name} of it."
}
