// What a chart label says about a light, and how a chart writes it.
import ./refusal { Refusal }
import ./seconds { Millis }

pub table Kind  | code: Str {
  fixed         | "F"
  flashing      | "Fl"
  long_flashing | "LFl"
  isophase      | "Iso"
  occulting     | "Oc"
  quick         | "Q"
  very_quick    | "VQ"
}

pub fn Kind.is_quick(self) -> Bool { self is :quick | :very_quick }

// How fast a quick light flashes, in milliseconds. A beat is a flash and the gap after it.
pub data Pace {
  shortest_beat: Millis,
  longest_beat: Millis,
  usual_flash: Millis,
  usual_gap: Millis,
}

pub const beat_limits = "over 0.75 s and up to 1.2 s for Q, or over 0.375 s and up to 0.75 s for VQ"

pub fn Kind.pace(self) -> Pace {
  require @is_quick()

  if self is :quick {
    Pace { shortest_beat: 751, longest_beat: 1200, usual_flash: 300, usual_gap: 700 }
  } else {
    Pace { shortest_beat: 376, longest_beat: 750, usual_flash: 200, usual_gap: 300 }
  }
}

pub fn Pace.has_beat(self, length: Int) -> Bool { @shortest_beat <= length <= @longest_beat }

pub table Color | code: Str {
  white         | "W"
  red           | "R"
  green         | "G"
  yellow        | "Y"
  blue          | "Bu"
  violet        | "Vi"
  orange        | "Or"
  amber         | "Am"
}

pub table HeightUnit | code: Str | singular: Str {
  meters             | "m"       | "meter"
  feet               | "ft"      | "foot"
}

// A mark is what a watcher counts: a flash, or the eclipse of an occulting light.
pub const max_marks = 100

pub type GroupSize = Int where 1 <= it <= max_marks

// The number of marks in each group. A label without parentheses has [1].
pub type Groups = List<GroupSize> where 1 <= it.size <= max_marks

pub type Tenths = Decimal(1)
pub type Distance = Tenths where it > 0
pub data Height { amount: Distance, unit: HeightUnit }

// In nautical miles. A light of several colors may have two ranges, or a span of them.
pub type Range = single(Distance) | pair(Distance, Distance) | span(Distance, Distance)

pub data Label {
  kind: Kind,
  groups: Groups = [1],
  ends_long: Bool = false,   // Whether "+LFl" follows a group of quick flashes.
  colors: List<Color> = [],  // As written, so a white light usually has none.
  period: Millis? = none,
  height: Height? = none,
  range: Range? = none,
} where not ends_long or (kind.is_quick() and groups.size == 1)

// Reads a color's name or its code.
pub fn Color.read(text: Str) -> Color {
  for color in Color.all {
    if text.equals_no_case_ascii(color.name) or text.equals_no_case_ascii(color.code) {
      return color
    }
  }

  fail Refusal { message: "a color is one of: {Color.all.map(color => color.name).join(", ")}" }
}

pub fn Label.shows(self, color: Color) -> Bool {
  if @colors.is_empty() { color is :white } else { @colors.has(color) }
}

pub fn Label.is_continuous(self) -> Bool { @kind.is_quick() and @groups == [1] }

pub fn show_distance(distance: Distance) -> Text { distance.text().without_trailing_zeros() }

pub fn Height.code(self) -> Text { "{show_distance(@amount)}{@unit.code}" }

pub fn Range.code(self) -> Text {
  match self {
    :single(miles) => "{show_distance(miles)}M"
    :pair(first, second) => "{show_distance(first)}/{show_distance(second)}M"
    :span(first, second) => "{show_distance(first)}-{show_distance(second)}M"
  }
}

// The part of a label that names the rhythm, such as "Fl(2+1)".
pub fn rhythm_code(kind: Kind, groups: Groups) -> Text {
  if groups == [1] { return kind.code }
  "{kind.code}({groups.map(size => "{size}").join("+")})"
}

pub fn Label.color_code(self) -> Text { @colors.map(color => color.code).join("") }

// Writes the label as a chart does, with a dot between its parts unless a parenthesis parts them.
pub fn Label.code(self) -> Text {
  var numbers = ""
  if @period is some(period) { numbers += "{seconds.show(period)}s" }
  if @height is some(height) { numbers += height.code() }

  if @range is some(range) { numbers += range.code() }

  var code = rhythm_code(@kind, @groups)
  if @ends_long { code += "+LFl" }
  for piece in [@color_code(), numbers] {
    if piece.is_empty() { continue }
    if not code.ends_with(")") { code += "." }
    code += piece
  }

  code
}
