// Puts the labels that `identify` found into words, with any warning or advice.
import ./cardinal { Side }
import ./explanation
import ./label { Groups, Label }
import ./observation { Observation }

pub type Advice = pass(Side) | watch_longer

// Returns none unless the label is a cardinal mark's.
pub fn cardinal_advice(likeliest: Label, seen: Observation) -> Advice? {
  side = try cardinal.side_of(likeliest)
  if seen.readings.sum() >= cardinal.longest_period { :pass(side) } else { :watch_longer }
}

fn Advice.sentence(self) -> Text {
  match self {
    :pass(side) => side.sentence()
    :watch_longer => "Time at least 15 seconds to tell which cardinal mark this may be."
  }
}

// Few lights have such groups, but a reading that slips can make several periods look like one.
fn are_rare(groups: Groups) -> Bool {
  groups.size >= 3 or (groups is [first, second] and first == second)
}

const slip_warning =
  "Such groups are rare, so a reading may have slipped. Time it again, or raise --tolerance."

pub fn report(likeliest: Label, others: [Label], seen: Observation) -> Text {
  var text = "{likeliest.code()}\n{explanation.sentence(likeliest)}\n"
  if are_rare(likeliest.groups) { text += "{slip_warning}\n" }
  if cardinal_advice(likeliest, seen) is some(advice) { text += "{advice.sentence()}\n" }
  if not others.is_empty() {
    text += "\nIt could also be {others.map(other => other.code()).join(" or ")}."
    periods = ([likeliest] + others).filter_map(written => written.period)
    if periods.any(period => period != periods[0]) {
      text += " Time more than two whole periods to be sure."
    }

    text += "\n"
  }

  text
}
