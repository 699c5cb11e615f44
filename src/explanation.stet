// Puts a label into plain words.
import unicode
import ./cardinal
import ./label { Groups, Height, Kind, Label, Range, rhythm_code, show_distance }
import ./seconds

// A sentence for the whole label, and then a line for each of its parts.
pub fn explain(light: Label) -> Text {
  var rows: List<List<Text>> = [[light.kind.code, definition(light.kind)]]
  if light.groups != [1] {
    code = rhythm_code(light.kind, light.groups)
    rows.push([code.trim_prefix(light.kind.code), describe_groups(light.groups)])
  }

  if light.ends_long {
    rows.push(["+LFl", "then one long flash, of 2 seconds or more"])
  }

  rows.push([light.color_code(), describe_colors(light)])
  if light.period is some(period) {
    rows.push(["{seconds.show(period)}s", "period: the whole pattern repeats {how_often(period)}"])
  }

  if light.height is some(height) {
    rows.push([height.code(), "height: {describe_height(height)} above the sea"])
  }

  if light.range is some(range) {
    rows.push([range.code(), "range: seen from {describe_range(range)} in clear weather"])
  }

  parts = unicode.format_table(rows.map(row => ["  {row[0]}", row[1]]), [])
  advice = if cardinal.side_of(light) is some(side) { "{side.sentence()}\n" } else { "" }
  "{light.code()}\n{sentence(light)}\n{advice}\n{parts}"
}

pub fn sentence(light: Label) -> Text {
  color = color_names(light)
  groups = describe_groups(light.groups)
  is_single = light.groups == [1]
  var words: Text = match light.kind {
    :fixed => "a steady {color} light"
    :flashing if is_single => "one {color} flash"
    :flashing => "{color} flashes {groups}"
    :long_flashing if is_single => "one long {color} flash"
    :long_flashing => "long {color} flashes {groups}"
    :isophase => "equal spells of {color} light and darkness"
    :occulting if is_single => "{color} light, briefly darkened once"
    :occulting => "{color} light, briefly darkened {groups}"
    :quick if is_single => "continuous quick {color} flashes"
    :quick => "quick {color} flashes {groups}"
    :very_quick if is_single => "continuous very quick {color} flashes"
    :very_quick => "very quick {color} flashes {groups}"
  }

  if light.ends_long { words += " and then one long flash" }
  if light.period is some(period) {
    words += " {how_often(period)}"
  } else if light.kind is not :fixed and not light.is_continuous() {
    words += " in a period that the label doesn't give"
  }

  if light.height is some(height) { words += ", from {describe_height(height)} up" }
  if light.range is some(range) { words += ", with a range of {describe_range(range)}" }

  "{words[..1].upper_ascii()}{words[1..]}."
}

table definition(kind: Kind) -> Str {
  :fixed         => "fixed: always lit"
  :flashing      => "flashing: dark for longer than it's lit"
  :long_flashing => "long-flashing: mostly dark, with flashes of 2 seconds or more"
  :isophase      => "isophase: lit and dark for equal times"
  :occulting     => "occulting: lit for longer than it's dark"
  :quick         => "quick: 50 to 79 flashes a minute"
  :very_quick    => "very quick: 80 to 159 flashes a minute"
}

fn color_names(light: Label) -> Text {
  if light.colors.is_empty() { return "white" }
  join_words(light.colors.map(color => "{color.name}"), "or")
}

fn describe_colors(light: Label) -> Text {
  names = color_names(light)
  match light.colors.size {
    0 => "{names}, since no color is given"
    1 => names
    else => "{names}, depending on the sector that you see it from"
  }
}

fn describe_groups(groups: Groups) -> Text {
  "in groups of {join_words(groups.map(size => "{size}"), "and")}"
}

fn how_often(period: Int) -> Text {
  if period == 1000 { "every second" } else { "every {seconds.show(period)} seconds" }
}

fn describe_height(height: Height) -> Text {
  unit = if height.amount == 1 { height.unit.singular } else { height.unit.name }
  "{show_distance(height.amount)} {unit}"
}

fn describe_range(range: Range) -> Text {
  match range {
    :single(miles) if miles == 1 => "1 nautical mile"
    :single(miles) => "{show_distance(miles)} nautical miles"
    :pair(first, second) => "{show_distance(first)} or {show_distance(second)} nautical miles"
    :span(first, second) =>
      "{show_distance(min(first, second))} to {show_distance(max(first, second))} nautical miles"
  }
}

// As in "red, white or green".
fn join_words(words: [Text], conjunction: Str) -> Text {
  if words.size < 2 { return words.join("") }
  "{words[..words.size - 1].join(", ")} {conjunction} {words[words.size - 1]}"
}
