// Draws one period of a light as a bar, and lists its phases.
import unicode
import ./cells { Width, run_sizes, usual_width }
import ./cycle { Cycle }
import ./label { Label }
import ./rhythm { rhythm_of }
import ./schedule { Lengths }
import ./seconds

const lit_cell = "█"
const dark_cell = "·"

pub fn draw(light: Label, lengths: Lengths, width: Width? = none) -> Text {
  // What's drawn has every phase of the cycle that the supplied lengths make.
  claim if rhythm_of(light) returns some(beat) {
    if schedule.lay_out(beat, lengths) returns laid_out {
      if run_sizes(laid_out, width) returns counts {
        succeeds and result.bytes.contains(['\n'] + runs(laid_out.starts_lit, counts) + ['\n'])
      }
    }
  }

  // Nothing is drawn at a width that would hide a phase.
  claim if succeeds and width is some(exact) and rhythm_of(light) returns some(beat) {
    if schedule.lay_out(beat, lengths) returns laid_out { laid_out.phases.size <= exact }
  }

  // The phases and totals that are listed don't depend on the width.
  claim if succeeds and rhythm_of(light) returns some(beat) {
    if schedule.lay_out(beat, lengths) returns laid_out {
      result.bytes.ends_with(listing(laid_out))
    }
  }

  rhythm = rhythm_of(light) else {
    lengths.check_for_fixed_light()
    return "{light.code()}\n\n{lit_cell.repeat(width else usual_width)}\nalways lit\n"
  }

  cycle = schedule.lay_out(rhythm, lengths)
  sizes = run_sizes(cycle, width)
  missing = lengths.missing(rhythm)
  caveat = if missing.is_empty() { "" } else { " (with usual {missing.join(" and ")} lengths)" }
  "{light.code()}{caveat}\n\n{bar(cycle, sizes)}\n{axis(cycle, sizes)}\n\n{listing(cycle)}"
}

// Runs of these sizes, which are lit and dark by turns.
spec fn runs(starts_lit: Bool, sizes: [Int]) -> [u8] {
  size = sizes.last() else return []
  cell = if (sizes.size % 2 == 1) == starts_lit { "█" } else { "·" }
  runs(starts_lit, sizes[..sizes.size - 1]) + cell.repeat(size).bytes
}

fn bar(cycle: Cycle, sizes: [Int]) -> Text {
  claim result.bytes == runs(cycle.starts_lit, sizes)
  claim if every size in sizes { size >= 0 } { result.char_count() == sizes.sum() }

  var line = ""
  for index, size in sizes {
    cell = if cycle.is_lit(index) { lit_cell } else { dark_cell }
    line += cell.repeat(size)
  }

  line
}

// Puts a time under the start of each phase that has room for one, and the period at the end.
fn axis(cycle: Cycle, sizes: [Int]) -> Text {
  end_column = sizes.sum()
  var line = "", column = 0, elapsed = 0
  for index, phase in cycle.phases {
    tick = "{seconds.show(elapsed)} "
    if line.size <= column and column + tick.size <= end_column {
      line = line.pad_end(column) + tick
    }

    column += sizes[index]
    elapsed += phase
  }

  "{line.pad_end(end_column)}{seconds.show(cycle.period)} s"
}

fn listing(cycle: Cycle) -> Text { "{phase_table(cycle)}\n{totals(cycle)}\n" }

fn phase_table(cycle: Cycle) -> Text {
  var rows: List<List<Text>> = [["phase", "from", "to", "length"]], elapsed = 0
  for index, phase in cycle.phases {
    state = if cycle.is_lit(index) { "light" } else { "dark" }
    rows.push([state, seconds.show(elapsed), seconds.show(elapsed + phase), seconds.show(phase)])
    elapsed += phase
  }

  unicode.format_table(rows, [:left, :right, :right, :right])
}

fn totals(cycle: Cycle) -> Text {
  var lit = 0, dark = 0
  for index, phase in cycle.phases {
    if cycle.is_lit(index) { lit += phase } else { dark += phase }
  }

  "{seconds.show(lit)} s light + {seconds.show(dark)} s dark = {seconds.show(lit + dark)} s"
}
