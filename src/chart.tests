test "the made-up chart has every kind of light, each with its timing" {
  lights = parse(made_up)
  expect label.Kind.all.all(
    kind => kind.is_quick() or lights.any(light => light.label.kind == kind)
  )
  expect lights.all(light => light.timing is not :label_only(_))
}

test "columns come in any order, and the lengths may be left out" {
  lights = parse("Label, Name, notes\r\nFl.R.4s, Spit ,unlit in winter\r\n")
  expect list(lights) == "light  label    one period\nSpit   Fl.R.4s  not given\n"
}

test "a bad row is refused with its line" {
  (row, reason) = each(
    ("B,F.3s,,", "can't read the label \"F.3s\": an F light has no period"),
    ("B,Fl.G,,", "Fl.G has no period, so it can't be timed"),
    ("B,F,1,", "a fixed light takes no lengths"),
    ("B,Fl(2)9s,1,", "give the gap length too, or no lengths at all"),
    ("B,Fl.5s,1,3", "can't time Fl.5s: its phases add up to 4 s"),
  )
  expect parse("name,label,flash,gap\nA,F,,\n{row}\n") fails Refusal { message: "line 3: {reason}" }
}

test "the gap between a light's groups is never guessed" {
  expect parse("name,label,flash,gap\nA,Fl(2+1)10s,0.5,1\n") fails Refusal {
    message: "line 2: give the between-group gap length too, or no lengths at all",
  }

  expect list(parse("name,label,flash,gap\nA,Fl(2+1)10s,0.5,\"1,2\"\n"))
    .ends_with("on 0.5 off 1 on 0.5 off 2 on 0.5 off 5.5\n")
}

test "what isn't a chart is refused" {
  expect parse(each("", "Spit,Fl.4s", "name,label\nSpit", "name,label\n\"Spit,F")) fails Refusal {
    ..,
  }
}
