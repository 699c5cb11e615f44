test "the made-up chart has every kind of light, and all but the last four have their timing" {
  lights = parse(made_up)
  expect label.Kind.all.all(kind => lights.any(light => light.label.kind == kind))
  expect lights[..lights.size - 4].all(light => light.timing is not :label_only(_))
  expect list(lights.last_items(4)).trim_end() == """
    light        label         one period
    North Shoal  Q             not given
    East Shoal   Q(3)10s       not given
    South Shoal  Q(6)+LFl.15s  not given
    West Shoal   VQ(9)10s      not given
    """
}

test "columns come in any order, and the lengths may be left out" {
  lights = parse("Label, Name, notes\r\nFl.R.4s, Spit ,unlit in winter\r\n")
  expect list(lights) == "light  label    one period\nSpit   Fl.R.4s  not given\n"
}

test "a column that mentions a length is read, or the chart is refused for it" (
  before: Text,
  after: Text,
  capitals: [Bool; 7],
) {
  (word, code) = each(("flash", "Fl.5s"), ("eclipse", "Oc.5s"), ("gap", "Iso.1s"))
  spelling = List
    .filled_by(word.size, at => {
      if capitals[at] { word[at..at + 1].upper_ascii() } else { word[at..at + 1] }
    })
    .join("")
  column = "{before}{spelling}{after}"
  text = "name,notes,\"{column.replace("\"", "\"\"")}\",label\nA,old,0.5,{code}\n"
  lights = parse(text) catch e {
    expect column.trim() != spelling
    expect e.message.contains(column.trim())
    expect e.message.contains("just {word}") or e.message.contains(" or {word}")
    return
  }

  expect column.trim() == spelling and list(lights).contains(" 0.5")
}

test "the first misnamed column is the one that's reported, even if there are no rows" {
  (columns, reason) = each(
    ("Flash, GAP_S ,eclipses", "\"GAP_S\" has to be named just gap"),
    ("gap after flash", "\"gap after flash\" has to be named just flash or gap"),
  )
  expect parse("name,label,{columns}\n") fails Refusal {
    message: "the column {reason}, or its lengths can't be read",
  }
}

test "a bad row is refused with its line" {
  (row, reason) = each(
    ("B,F.3s,,", "can't read the label \"F.3s\": an F light has no period"),
    ("B,Fl.G,,", "Fl.G has no period, so it can't be timed"),
    ("B,F,1,", "a fixed light takes no lengths"),
    ("B,Fl(2)9s,1,", "give the gap length too, or no lengths at all"),
    ("B,Q,0.3,", "give the gap length too, or no lengths at all"),
    ("B,Q,,0.7", "give the flash length too, or no lengths at all"),
    ("B,Q(6)+LFl.15s,0.3,0.7", "give the long flash length too, or no lengths at all"),
    ("B,Q(3),,", "Q(3) has no period, so it can't be timed"),
    ("B,Fl.5s,1,3", "can't time Fl.5s: its phases add up to 4 s"),
  )
  expect parse("name,label,flash,gap\nA,F,,\n{row}\n") fails Refusal { message: "line 3: {reason}" }
}

test "the gap between a light's groups is never guessed" {
  expect parse("name,label,flash,gap\nA,Fl(2+1)10s,0.5,1\n") fails Refusal {
    message: "line 2: give the between-group gap length too, or no lengths at all",
  }

  expect list(parse("name,label,flash,gap\nA,Fl(2+1)10s,0.5,\"1,2\"\n"))
    .ends_with("on 0.5 off 1 on 0.5 off 2 on 0.5 off 5.5\n")
}

test "a quick light is charted with its lengths" {
  (row, phases) = each(
    ("Q,0.4,0.5", "on 0.4 off 0.5"),
    ("VQ.0.6s,0.1,", "on 0.1 off 0.5"),
    ("Q(2)+LFl.10s,\"0.5,3\",0.5", "on 0.5 off 0.5 on 0.5 off 0.5 on 3 off 5"),
  )
  expect list(parse("name,label,flash,gap\nA,{row}\n")).ends_with("  {phases}\n")
}

test "what isn't a chart is refused" {
  expect parse(each("", "Spit,Fl.4s", "name,label\nSpit", "name,label\n\"Spit,F")) fails Refusal {
    ..,
  }
}
