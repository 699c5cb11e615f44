import ./guessing { codes_for }

test "a phase counts as midway between its shortest and longest whole readings" {
  expect codes_for("off 0.2 on 1.85 off 1.95 on 1.85 off 2.25 on 1.85 off 2.25 on 1") == ["Iso.4s"]
  expect codes_for("off 0.2 on 1.85 off 2 on 1.85 off 2 on 1.85 off 2.25 on 1")
    == ["Iso.4s", "Fl.4s"]
}

test "a watch that ends in the phase where it began is read each way" {
  expect codes_for("on 0.5 off 9.5 on 0.5") == ["Fl.10s", "Fl.10.5s"]
  expect codes_for("off 4 on 0.5 off 5.5") == ["Fl.10s", "Fl.6s", "Fl.7.5s", "Fl.8s"]
  expect codes_for("on 2 off 2 on 2") == ["Iso.4s", "Oc.6s", "Oc.5s"]
}

test "the two ends of a watch may have timed part of one phase twice" {
  expect codes_for("off 1.2 on 0.5 off 2 on 0.5 off 9.5 on 0.5 off 1.4")
    == ["Fl(2)12.5s", "Fl(2+1)14.5s", "Fl(1+2)15.5s", "Fl(3)15s"]
  expect codes_for("on 5 off 6 on 2") == ["Iso.12s", "Oc.13s", "LFl.11s"]

  // A period that was only tried for being customary never comes before one that was measured.
  expect codes_for("on 7 off 1 on 8") == ["Oc.16s", "Oc.9s", "Oc.10s", "Oc.12s", "Oc.15s"]
}
