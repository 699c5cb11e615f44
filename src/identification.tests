import ./guessing { codes_for }
import ./label_parser

test "names each kind of light from rough readings" {
  (text, code) = each(
    ("on 45", "F"),
    ("on 0.6 off 9.7", "Fl.10s"),
    ("on 0.3 off 2.05", "Fl.2.5s"),
    ("on 0.5 off 3", "Fl.3.5s"),
    ("on 1.9 off 8.2", "LFl.10s"),
    ("on 2.1 off 1.9", "Iso.4s"),
    ("on 4.9 off 1", "Oc.6s"),
    ("on 8.1 off 1.1 on 2 off 1", "Oc(2)12s"),
    ("on 0.5 off 0.9 on 0.4 off 1.15 on 0.6 off 6.5", "Fl(3)10s"),
    ("on 0.2 off 0.1 on 0.2 off 0.35 on 0.2 off 4.95", "Fl(2+1)6s"),
    ("on 0.5 off 4.4 on 0.4 off 4.6", "Fl.5s"),
    ("on 0.5 off 1 on 0.5 off 8 on 0.5 off 1 on 0.5 off 8", "Fl(2)10s"),
  )
  expect codes_for(text) == ["{code}"]
}

test "readings with no rhythm get no label" {
  slowing = "on 0.5 off 3 on 0.5 off 4 on 0.5 off 5 on 0.5 off 6"
  expect codes_for(slowing, 100) == []

  // Now 3 and 4 could be 2.75 and 4.25, which are a gap and a pause.
  expect codes_for(slowing, 250) == ["Fl(2+1+1)20s"]
}

test "whatever the readings are, each label for them can be read back" (sighting: Sighting) {
  for found in labels_for(sighting) { expect label_parser.parse(found.code()) == found }
}
