// Reads a chart label: its kind, groups, colors, period, height and range, in that order.
import scan { Scanner }
import ./label {
  Color, Distance, Groups, GroupSize, Height, HeightUnit, Kind, Label, Range, Tenths, max_marks,
}
import ./refusal { Refusal }
import ./seconds

const separators = ascii_set(". \t")
const digits = ascii_set("0123456789")
const number_bytes = ascii_set("0123456789./-")

pub fn parse(text: Str) -> Label {
  var scanner = scan.new(text)
  read_label(edit scanner) catch refusal {
    fail Refusal { message: "can't read the label \"{text}\": {refusal.message}" }
  }
}

fn read_label(edit scanner: Scanner) -> Label {
  kind = read_kind(edit scanner)
  has_groups = eat(edit scanner, "(")
  groups: Groups = if has_groups { read_groups(edit scanner) } else { [1] }
  ends_long = eat(edit scanner, "+")
  if ends_long and not (kind.is_quick() and has_groups and eat(edit scanner, "LFl")) {
    fail Refusal { message: "only LFl can be added, and only to a quick group, as in Q(6)+LFl" }
  }

  colors = read_colors(edit scanner)
  period = eat_number(edit scanner, "s").map(number => seconds.read_length(number))
  height = read_height(edit scanner)
  range = eat_number(edit scanner, "M").map(number => read_range(number))

  scanner.skip_while(separators)
  if not scanner.is_at_end() {
    fail Refusal { message: "\"{scanner.rest}\" doesn't fit the form Fl(2+1)R.10s12m5M" }
  }

  if kind is :fixed | :isophase and groups != [1] {
    fail Refusal { message: "an {kind.code} light has no groups" }
  }

  if kind is :fixed and period is not none { fail Refusal { message: "an F light has no period" } }

  if kind.is_quick() and has_groups { check_quick_group(kind, groups, ends_long) }
  if kind.is_quick()
      and not has_groups
      and period is some(beat)
      and not kind.pace().has_beat(beat) {
    fail Refusal { message: "a continuous light's period is its beat: {label.beat_limits}" }
  }

  Label { kind, groups, ends_long, colors, period, height, range }
}

fn check_quick_group(kind: Kind, groups: Groups, ends_long: Bool) {
  if groups.size > 1 or groups == [1] {
    fail Refusal { message: "a {kind.code} light is continuous, or has one group of 2 or more" }
  }

  if ends_long and groups == [max_marks] {
    fail Refusal { message: "a period has at most {max_marks} flashes, counting the long one" }
  }
}

fn eat(edit scanner: Scanner, code: Str) -> Bool {
  scanner.skip_while(separators)
  scanner.eat(code)
}

// Returns the next number if it has this unit, and otherwise consumes nothing.
fn eat_number(edit scanner: Scanner, unit: Str) -> Text? {
  var ahead = scanner
  ahead.skip_while(separators)
  number: Text = ahead.eat_while(number_bytes)
  if number.is_empty() or not ahead.eat_token(unit) { return none }

  scanner = ahead
  number
}

fn read_kind(edit scanner: Scanner) -> Kind {
  // Longer codes go first, so that "Fl" isn't read as "F".
  for kind in Kind.all.sorted_by(candidate => -candidate.code.size) {
    if eat(edit scanner, kind.code) { return kind }
  }

  fail Refusal { message: "it has to begin with F, Fl, LFl, Iso, Oc, Q or VQ" }
}

fn read_groups(edit scanner: Scanner) -> Groups {
  refusal = Refusal {
    message: "groups look like (3) or (2+1), and count from 1 to {max_marks} in all",
  }

  var sizes = List<GroupSize>()
  loop {
    number = scanner.eat_word(digits).to_int() else fail refusal
    sizes.push(GroupSize.of(number) else fail refusal)
    if sizes.sum() > max_marks { fail refusal }
    if scanner.eat_token(")") { return sizes }
    if not scanner.eat_token("+") { fail refusal }
  }
}

fn read_colors(edit scanner: Scanner) -> List<Color> {
  var colors = List<Color>()
  while eat_color(edit scanner) is some(color) { colors.push_unique(color) }
  colors
}

fn eat_color(edit scanner: Scanner) -> Color? {
  for color in Color.all {
    if eat(edit scanner, color.code) { return color }
  }

  none
}

fn read_height(edit scanner: Scanner) -> Height? {
  for unit in HeightUnit.all {
    if eat_number(edit scanner, unit.code) is some(number) {
      return Height { amount: read_distance(number), unit }
    }
  }

  none
}

fn read_range(text: Str) -> Range {
  if text.cut('/') is (first, some(second)) {
    return :pair(read_distance(first), read_distance(second))
  }

  if text.cut('-') is (first, some(second)) {
    return :span(read_distance(first), read_distance(second))
  }

  :single(read_distance(text))
}

fn read_distance(text: Str) -> Distance {
  if Tenths.read(text) is some(amount) and amount > 0 { return amount }

  fail Refusal { message: "\"{text}\" isn't a distance above 0, with at most 1 decimal" }
}
