import ./seconds { Millis }

// One period of a light, as phases that are lit and dark by turns.
pub type Cycle {
  pub readonly starts_lit: Bool,
  pub readonly phases: List<Millis>,
  pub readonly period: Millis,
}
  // The light and dark phases add up exactly to the period.
  claim @phases.sum() == @period
  claim @phases.size >= 2 and @phases.size % 2 == 0

// Ends the phases with one that takes the rest of the period. Returns none if no time is left.
pub fn Cycle.close(starts_lit: Bool, leading: [Millis], period: Millis) -> Cycle? {
  require leading.size % 2 == 1
  claim (result is not none) == (leading.sum() < period)
  claim if result is some(cycle) {
    cycle.period == period
      and cycle.starts_lit == starts_lit
      and cycle.phases[..cycle.phases.size - 1] == leading
  }

  var phases = copy leading
  phases.push(try Millis.of(period - leading.sum()))
  Cycle { starts_lit, phases, period }
}

pub fn cycle_of(starts_lit: Bool, phases: [Int]) -> Cycle {
  proved require phases.size >= 2, phases.size % 2 == 0, phases.sum() <= seconds.max_millis
  proved require every phase in phases { phase >= 1 }
  claim result.starts_lit == starts_lit and result.phases == phases

  leading =
    phases[..phases.size - 1].map(phase => Millis.of(phase) else panic("it's part of a period"))
  Cycle.close(starts_lit, leading, phases.sum()) else panic("the last phase takes time")
}

// For a proof that has to show a cycle.
pub spec fn cycle_of_two(starts_lit: Bool, first: Millis, second: Millis) -> Cycle {
  require first + second <= seconds.max_millis

  Cycle { starts_lit, phases: [first, second], period: first + second }
}

pub fn Cycle.is_lit(self, phase: Size) -> Bool { (phase % 2 == 0) == @starts_lit }

expect Cycle.close(true, [500, 1000, 500], 6000)?.phases == [500, 1000, 500, 4000]
expect Cycle.close(true, [500, 1000, 500], each(1999, 2000)) is none
