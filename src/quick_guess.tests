import ./guessing { codes_for }

test "quick labels that fit come first, the closest first" {
  expect codes_for("on 0.2 off 0.3") == ["VQ", "Q", "Iso.0.5s"]
  expect codes_for("{"on 0.3 off 0.7 ".repeat(6)} on 2 off 7") == ["Q(6)+LFl.15s", "Fl(7)15s"]
}

test "quick labels come last after a single blink that's slower than any beat" {
  expect codes_for("on 0.3 off 0.9", 10) == ["Q", "Fl.1.2s"]
  expect codes_for("on 0.3 off 1", 50) == ["Fl.1.3s", "Q"]
}

test "a group of three flashes or more is tried as a quick one too" {
  expect codes_for("{"on 0.2 off 0.3 ".repeat(3)} on 0.2 off 4.3") == ["VQ(4)6s", "Fl(4)6s"]
  expect codes_for("{"on 0.3 off 0.5 ".repeat(3)} on 0.3 off 3.3")
    == ["Q(4)6s", "VQ(4)6s", "Fl(4)6s"]
  expect codes_for("on 0.3 off 0.7 on 0.3 off 4.7") == ["Fl(2)6s"]
}

test "ties go to cardinal labels, then Q, then fewer flashes" {
  // Each of these fits both kinds just as well, because of one uneven length.
  expect codes_for("on 0.2 off 0.45 on 0.4 off 0.45 on 0.3 off 3.2")
    == ["VQ(3)5s", "Q(3)5s", "Fl(3)5s"]
  expect codes_for("off 0.45 on 0.2 off 0.45 on 0.4 off 0.45")[..2] == ["Q", "VQ"]
}
