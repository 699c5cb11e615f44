// Draws one period of a light as a bar, and lists its phases.
import unicode
import ./cycle { Cycle }
import ./label { Label }
import ./rhythm { rhythm_of }
import ./schedule { Lengths }
import ./seconds { Millis }

const bar_width = 60
const lit_cell = "█"
const dark_cell = "·"

pub fn draw(light: Label, lengths: Lengths) -> Text {
  // What's drawn has every phase of the cycle that the supplied lengths make.
  claim if rhythm_of(light) returns some(beat) {
    if schedule.lay_out(beat, lengths) returns laid_out {
      succeeds and result.bytes.contains(runs(laid_out, laid_out.phases.size))
    }
  }

  rhythm = rhythm_of(light) else {
    lengths.check_for_fixed_light()
    return "{light.code()}\n\n{lit_cell.repeat(bar_width)}\nalways lit\n"
  }

  cycle = schedule.lay_out(rhythm, lengths)
  missing = lengths.missing(rhythm)
  caveat = if missing.is_empty() { "" } else { " (with usual {missing.join(" and ")} lengths)" }
  "{light.code()}{caveat}\n\n{bar(cycle)}\n{axis(cycle)}\n\n{phase_table(cycle)}\n{totals(cycle)}\n"
}

// Each phase is rounded by itself, so that equal phases look equal.
fn width(phase: Millis, period: Millis) -> Int {
  claim result >= 1  // No phase is too short to see.

  // It's within half a cell of its share of the bar, unless that would hide it.
  claim 2 * (phase * bar_width - result * period) <= period
  claim 2 * (result * period - phase * bar_width) <= period or result == 1

  max(1, (phase * bar_width + period / 2) / period)
}

// The first `count` phases, each as a run of one cell or more.
spec fn runs(cycle: Cycle, count: Int) -> [u8] {
  require 0 <= count <= cycle.phases.size

  if count == 0 { return [] }
  cell = if (count % 2 == 1) == cycle.starts_lit { "█" } else { "·" }
  runs(cycle, count - 1) + cell.repeat(width(cycle.phases[count - 1], cycle.period)).bytes
}

fn bar(cycle: Cycle) -> Text {
  claim result.bytes == runs(cycle, cycle.phases.size)

  var cells = ""
  for index, phase in cycle.phases {
    cell = if cycle.is_lit(index) { lit_cell } else { dark_cell }
    cells += cell.repeat(width(phase, cycle.period))
  }

  cells
}

// Puts a time under the start of each phase that has room for one, and the period at the end.
fn axis(cycle: Cycle) -> Text {
  end_column = cycle.phases.sum(phase => width(phase, cycle.period))
  var line = "", column = 0, elapsed = 0
  for phase in cycle.phases {
    tick = "{seconds.show(elapsed)} "
    if line.size <= column and column + tick.size <= end_column {
      line = line.pad_end(column) + tick
    }

    column += width(phase, cycle.period)
    elapsed += phase
  }

  "{line.pad_end(end_column)}{seconds.show(cycle.period)} s"
}

fn phase_table(cycle: Cycle) -> Text {
  var rows: List<List<Text>> = [["phase", "from", "to", "length"]], elapsed = 0
  for index, phase in cycle.phases {
    state = if cycle.is_lit(index) { "light" } else { "dark" }
    rows.push([state, seconds.show(elapsed), seconds.show(elapsed + phase), seconds.show(phase)])
    elapsed += phase
  }

  unicode.format_table(rows, [:left, :right, :right, :right])
}

fn totals(cycle: Cycle) -> Text {
  var lit = 0, dark = 0
  for index, phase in cycle.phases {
    if cycle.is_lit(index) { lit += phase } else { dark += phase }
  }

  "{seconds.show(lit)} s light + {seconds.show(dark)} s dark = {seconds.show(lit + dark)} s"
}
