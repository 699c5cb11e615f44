import random
import ./label { Groups, GroupSize, Kind }
import ./label_parser { parse }
import ./lights { any_quick_timing, cycle_from, phases_by_role }
import ./rhythm { rhythm_of }

fn phases_of(
  code: Str,
  flash: Str? = none,
  eclipse: Str? = none,
  gap: Str? = none,
) -> List<Millis> {
  beat = rhythm_of(parse(code)) else panic("{code} isn't a fixed light")
  lay_out(beat, Lengths.read(flash, eclipse, gap)).phases
}

test "usual lengths stand in for those that weren't supplied" {
  expect phases_of("Fl(2+1)10s") == [500, 1000, 500, 3000, 500, 4500]
  expect phases_of("LFl(2)20s") == [2000, 2000, 2000, 14_000]
  expect phases_of("Iso.2.5s") == [1250, 1250]
  expect phases_of("Oc(2)8s") == [1000, 1000, 1000, 5000]
  expect phases_of("Fl(3)3s") == [300, 400, 300, 400, 300, 1300]
}

test "an assumed gap is no shorter than the first flash or eclipse, if there's room" {
  expect phases_of("Oc(2)20s", eclipse: "3") == [3000, 3000, 3000, 11_000]
  expect phases_of("Fl(2)9s", flash: "2") == [2000, 1200, 2000, 3800]
}

test "supplied lengths are used as they are" {
  expect phases_of("Fl(2+1)6s", flash: "0.3", gap: "0.4") == [300, 400, 300, 1200, 300, 3500]
  expect phases_of("Fl(2+1)10s", flash: "1", gap: "1.5") == [1000, 1500, 1000, 2750, 1000, 2750]
  expect phases_of("Fl(2+1)10s", flash: "0.5, 0.5, 1", gap: each("1,2", "1,2,5"))
    == [500, 1000, 500, 2000, 1000, 5000]
  expect phases_of("Oc.6s", eclipse: "2.999") == [2999, 3001]
  expect phases_of("Fl(2)7s", flash: "1", gap: "2") == [1000, 2000, 1000, 3000]
}

test "flashes that weren't supplied make way for gaps that were" {
  expect phases_of("Fl.10s", gap: "9") == [1000, 9000]
  expect phases_of("Fl(3)4s", gap: "1") == [100, 1000, 100, 1000, 100, 1700]
  expect phases_of("Oc(2)6s", gap: "2") == [500, 2000, 500, 3000]
  expect phases_of("Fl(3)10s", gap: "1,1,7") == [333, 1000, 333, 1000, 334, 7000]
}

fn reason_for(code: Str, flash: Str? = none, eclipse: Str? = none, gap: Str? = none) -> Text {
  _ = phases_of(code, flash, eclipse, gap) catch e {
    return e.message.trim_prefix("can't time {code}: ")
  }

  "accepted"
}

test "lengths that contradict the label are refused" {
  expect reason_for("Fl.4s", flash: "4") == "its phases don't fit in the period"
  expect reason_for("Fl(9)0.01s") == "its phases don't fit in the period"
  expect reason_for("Fl.4s", flash: "1", gap: "2") == "its phases add up to 3 s"
  expect reason_for("Fl.4s", flash: "2") == "it has to be dark for longer than it's lit"
  expect reason_for("Oc.4s", eclipse: "2") == "it has to be lit for longer than it's dark"
  expect reason_for("Iso.4s", flash: "1").starts_with("it has to be lit and dark for the same")
  expect reason_for("LFl.8s", flash: "1.999") == "a long flash lasts at least 2 s"
  expect reason_for("Fl(3)20s", gap: "1,2") == "the gaps inside groups have to be equal"
  expect reason_for("Fl(2)7s", flash: "1", gap: "2.001").starts_with("the gap after a group")
  expect reason_for("Fl(2+1)10s", gap: "1,1.4").starts_with("the gap after a group")
  expect reason_for("Fl(2+1)10s", gap: "1,5").starts_with("the gap that ends the period")
  expect reason_for("Fl(3)10s", flash: "1,1") == "it blinks 3 times, but has 2 lengths"
  expect reason_for("Fl(4)20s", gap: "1,1") == "it has 4 gaps, and not 2"
  expect reason_for("Oc.6s", flash: "1").ends_with("and not of flashes")
  expect reason_for("Fl.6s", eclipse: "1").ends_with("and not of eclipses")
}

type SmallGroup = Int where 1 <= it <= 50

test "any period of a second or more is filled exactly" (
  is_occulting: Bool,
  first: SmallGroup,
  second: SmallGroup?,
  period: Millis,
) {
  beat = Rhythm {
    kind: if is_occulting { :occulting } else { :flashing },
    groups: if second is some(size) { [first, size] } else { [first] },
    period,
  }

  phases = lay_out(beat, Lengths {}).phases catch _ {
    expect period < 1000
    return
  }

  expect phases.sum() == period and phases.size == 2 * beat.groups.sum()
}

type Step = Int where 1 <= it <= 30
type FewMarks = Int where 1 <= it <= 3
type FewGroups = List<FewMarks> where 1 <= it.size <= 3

// What follows the last mark of each group is `extra` longer than it has to be.
fn tight_phases(kind: Kind, groups: Groups, mark: Int, gap: Int, extra: Int) -> List<Millis> {
  var phases = phases_by_role(groups, (index, role) => match role {
    :mark => mark + index % 4 / 2 + if kind is :long_flashing { 2000 } else { 0 }
    :gap => gap
    :pause => rhythm.shortest_pause(gap) + extra
    :rest => rhythm.shortest_pause(gap) + 2 * extra
  })

  // The marks have to take under half of the period.
  excess = phases.chunks(2).list().sum(pair => pair[0] - pair[1])
  phases[phases.size - 1] += max(0, excess + 1)
  phases
}

test "a light's true lengths aren't refused, whichever of them are left out" (
  sizes: FewGroups,
  mark: Step,
  gap: Step,
  extra: Step,
) {
  groups: Groups = sizes.map(size => GroupSize(size))
  for kind in [Kind.flashing, :long_flashing, :occulting] {
    for unit in [1, 10, 100] {
      phases = tight_phases(kind, groups, unit * mark, unit * gap, unit * (extra - 1))
      beat = Rhythm { kind, groups, period: phases.sum() }
      light = cycle_from(beat.starts_lit(), phases)
      expect beat.fault(light.phases) is none

      marks: List<Millis> = light.phases.chunks(2).map(pair => pair[0])
      spaces: List<Millis> = light.phases.chunks(2).map(pair => pair[1])
      var gap_choices: List<List<Millis>> = [[], copy spaces[..spaces.size - 1], spaces]
      if beat.roles().has(:gap) { gap_choices.push([unit * gap]) }
      for gaps in gap_choices {
        for given in [[], marks] {
          lengths = if beat.starts_lit() {
            Lengths { flashes: given, gaps }
          } else {
            Lengths { eclipses: given, gaps }
          }

          expect lay_out(beat, lengths).period == beat.period
        }
      }
    }
  }
}

test "a quick light has usual lengths of its own" {
  expect phases_of("Q") == [300, 700]
  expect phases_of("VQ") == [200, 300]
  expect phases_of("VQ(3)5s") == [200, 300, 200, 300, 200, 3800]
  expect phases_of("Q(2)+LFl.10s") == [300, 700, 300, 700, 2000, 6000]
}

test "one length is for the quick flashes, and a second for the long one" {
  expect phases_of("Q(2)+LFl.10s", flash: "0.4") == [400, 700, 400, 700, 2000, 5800]
  expect phases_of(
    "Q(2)+LFl.10s",
    flash: each("0.4,3", "0.4,0.4,3"),
    gap: each("0.6", "0.6,0.6", "0.6,0.6,5"),
  ) == [400, 600, 400, 600, 3000, 5000]
}

test "a quick light's usual lengths give way as little as they can" {
  expect phases_of("Q.1.2s") == [300, 900]
  expect phases_of("VQ.0.377s") == [188, 189]
  expect phases_of("Q", flash: "0.6") == [600, 600]
  expect phases_of("Q", flash: "0.01") == [10, 741]
  expect phases_of("Q", gap: "0.4") == [351, 400]
  expect phases_of("Q", gap: "1.199") == [1, 1199]
  expect phases_of("Q(2)2s") == [300, 560, 300, 840]
  expect phases_of("Q(2)+LFl.6s") == [300, 699, 300, 699, 2000, 2002]
  expect phases_of("Q(2)+LFl.10s", gap: "0.7,0.7,5") == [300, 700, 300, 700, 3000, 5000]
}

test "a quick light that has no timing is refused with the reason" {
  expect reason_for("Q", gap: each("0.375", "1.2", "86400")).contains("beat")
  expect reason_for("VQ(3)5s", flash: "0.5", gap: "0.5").contains("beat")
  expect reason_for("Q", flash: "0.6", gap: "0.4") == "a quick flash can't be longer than a gap"
  expect reason_for("Q.1s", flash: "0.6") == "a quick flash can't be longer than a gap"
  expect reason_for("Q.1s", flash: "0.3", gap: "0.6") == "its phases add up to 0.9 s"
  expect reason_for("Q(3)10s", gap: "0.7,0.7,7").starts_with("no flashes that it allows")
  expect reason_for("Q(9)5s") == "its phases don't fit in the period"
  expect reason_for("Q(3)3.8s", flash: "0.6").starts_with("the gap after a group")
  expect reason_for("Q(2)5s", flash: "0.3,0.4") == "the quick flashes have to be equal"
  expect reason_for("Q(3)10s", gap: "0.7,0.8") == "the gaps inside groups have to be equal"
  expect reason_for("Q(6)+LFl.15s", flash: "0.3,1.999") == "a long flash lasts at least 2 s"
  expect reason_for("Q(6)+LFl.15s", flash: "0.3,6").starts_with("the darkness after the long")
  expect reason_for("Q(3)10s", flash: "0.3,2") == "it blinks 3 times, but has 2 lengths"
  expect reason_for("Q(6)+LFl.15s", gap: "0.7,7") == "it has 7 gaps, and not 2"
  expect reason_for("Q", eclipse: "0.7").ends_with("and not of eclipses")
}

test "a quick light's true lengths are used, whichever of them are left out" (seed: u32) {
  var rng = random.new(seed)
  for code in [
    "Q", "VQ", "Q.0.751s", "VQ.0.7s", "Q(2)2s", "VQ(9)4s", "Q(2)+LFl.6s", "VQ(6)+LFl.10s",
  ] {
    beat = rhythm_of(parse(code)) else panic("{code} isn't a fixed light")
    light = any_quick_timing(beat, edit rng)
    marks: List<Millis> = light.phases.chunks(2).map(pair => pair[0])
    spaces: List<Millis> = light.phases.chunks(2).map(pair => pair[1])
    var flash_choices: List<List<Millis>> = [[], [marks[0]], marks]
    if beat.ends_long { flash_choices.push([marks[0], marks[marks.size - 1]]) }
    gap_choices: List<List<Millis>> = [[], [spaces[0]], copy spaces[..spaces.size - 1], spaces]
    for flashes in flash_choices {
      for gaps in gap_choices {
        lengths = Lengths { flashes, gaps }
        phases = lay_out(beat, lengths).phases
        expect beat.fault(phases) is none
        expect flashes.is_empty() or phases[0] == marks[0]
        expect gaps.is_empty() or phases[1] == spaces[0]
        if lengths.missing(beat).is_empty() { expect phases == light.phases }
      }
    }
  }
}
