// These tests run the real main on a simulated machine.
import server/scenarios { CommandResult, run_command, start_command }

const bay = "name,label,flash\nOuter,Fl.5s,0.5\nInner,Fl.G.5s,\nQuay,F,\n"
const with_units = "name,label,notes,flash (s),gap (s)\nA,Fl(2)10s,by the pier,0.5,1\n"
const every_timing = """
  name,label,flash,eclipse,gap,notes
  Mole,Fl(2)R.6s,0.5,,1,on a post
  Sector,Oc.WR.6s,,,,
  Lead,Iso.4s,,,,
  Quay,F.G,,,,
  """

const doubles =
  "name,label,flash,gap\nTimed,Fl(2)R.6s,0.5,1\nBare,Fl(2)WR.6s,,\nGreen,Fl(2)G.6s,,\n"

fn with_tool(scene: fn()) {
  scenarios.run(
    main,
    autostart: false,
    files: [
      ("bay.csv", bay),
      ("bad.csv", "name,label\nA,Fl\n"),
      ("units.csv", with_units),
      ("timings.csv", every_timing),
      ("doubles.csv", doubles),
    ],
    scene,
  )
}

fn printed(lines: Str) -> CommandResult { CommandResult { stdout: "{lines}\n" } }

fn stopped(exit_code: u8, message: Str) -> CommandResult {
  CommandResult { exit_code, stderr: "harbor: {message}\n" }
}

test "explains the spec's label" with scenarios {
  expected = """
    Fl(2+1)R.10s12m5M
    Red flashes in groups of 2 and 1 every 10 seconds, from 12 meters up, with a range of 5 nautical miles.

      Fl     flashing: dark for longer than it's lit
      (2+1)  in groups of 2 and 1
      R      red
      10s    period: the whole pattern repeats every 10 seconds
      12m    height: 12 meters above the sea
      5M     range: seen from 5 nautical miles in clear weather
    """
  with_tool(() => {
    expect run_command("explain 'Fl(2+1)R.10s12m5M'") == printed(expected)
    expect run_command("explain F.4s")
      == stopped(2, "can't read the label \"F.4s\": an F light has no period")
    expect run_command("--help").stdout.contains("usage")
  })
}

test "explains a sector light with a span of ranges" with scenarios {
  expected = """
    Oc(2)WRG.12s17m12-9M
    White, red or green light, briefly darkened in groups of 2 every 12 seconds, from 17 meters up, with a range of 9 to 12 nautical miles.

      Oc     occulting: lit for longer than it's dark
      (2)    in groups of 2
      WRG    white, red or green, depending on the sector that you see it from
      12s    period: the whole pattern repeats every 12 seconds
      17m    height: 17 meters above the sea
      12-9M  range: seen from 9 to 12 nautical miles in clear weather
    """
  with_tool(() => {
    expect run_command("explain 'Oc(2)WRG.12s17m12-9M'") == printed(expected)
  })
}

test "explains a continuous quick light" with scenarios {
  expected = """
    VQ.R
    Continuous very quick red flashes.

      VQ  very quick: 80 to 159 flashes a minute
      R   red
    """
  with_tool(() => { expect run_command("explain VQ.R") == printed(expected) })
}

test "explains a cardinal mark" with scenarios {
  expected = """
    Q(6)+LFl.15s6m4M
    Quick white flashes in groups of 6 and then one long flash every 15 seconds, from 6 meters up, with a range of 4 nautical miles.
    This is the light of a south cardinal mark: pass south of it.

      Q     quick: 50 to 79 flashes a minute
      (6)   in groups of 6
      +LFl  then one long flash, of 2 seconds or more
            white, since no color is given
      15s   period: the whole pattern repeats every 15 seconds
      6m    height: 6 meters above the sea
      4M    range: seen from 4 nautical miles in clear weather
    """
  with_tool(() => {
    expect run_command("explain 'Q(6)+LFl.15s6m4M'") == printed(expected)
  })
}

test "draws the spec's label with supplied lengths" with scenarios {
  expected = """
    Fl(2+1)R.10s12m5M (with usual between-group gap lengths)

    ███······███··················██████························
    0  0.5   1.5                  5     6                       10 s

    phase  from   to  length
    light     0  0.5     0.5
    dark    0.5  1.5       1
    light   1.5    2     0.5
    dark      2    5       3
    light     5    6       1
    dark      6   10       4

    2 s light + 8 s dark = 10 s
    """
  with_tool(() => {
    expect run_command("timeline 'Fl(2+1)R.10s12m5M' --flash 0.5,0.5,1 --gap 1")
      == printed(expected)
    expect run_command("timeline Fl.4s --flash 5")
      == stopped(2, "can't time Fl.4s: its phases don't fit in the period")
  })
}

test "draws a south cardinal mark" with scenarios {
  expected = """
    Q(6)+LFl.15s

    █···█···█···█···█···█···████████····························
    0   1   2   3   4   5   6       8                           15 s

    phase  from   to  length
    light     0  0.3     0.3
    dark    0.3    1     0.7
    light     1  1.3     0.3
    dark    1.3    2     0.7
    light     2  2.3     0.3
    dark    2.3    3     0.7
    light     3  3.3     0.3
    dark    3.3    4     0.7
    light     4  4.3     0.3
    dark    4.3    5     0.7
    light     5  5.3     0.3
    dark    5.3    6     0.7
    light     6    8       2
    dark      8   15       7

    3.8 s light + 11.2 s dark = 15 s
    """
  with_tool(() => {
    expect run_command("timeline 'Q(6)+LFl.15s' --flash 0.3,2 --gap 0.7") == printed(expected)
    expect run_command("timeline 'Q(3)10s' --flash 0.3 --gap 0.45") == stopped(
      2,
      "can't time Q(3)10s: a flash and a gap have to make a beat: over 0.75 s and up to 1.2 s for Q, or over 0.375 s and up to 0.75 s for VQ",
    )
  })
}

test "draws a narrow timeline, with the times that have room" with scenarios {
  expected = """
    Fl(2+1)R.10s12m5M

    █··█······█·········
    0  1.5    5         10 s

    phase  from   to  length
    light     0  0.5     0.5
    dark    0.5  1.5       1
    light   1.5    2     0.5
    dark      2    5       3
    light     5  5.5     0.5
    dark    5.5   10     4.5

    1.5 s light + 8.5 s dark = 10 s
    """
  with_tool(() => {
    expect run_command("timeline 'Fl(2+1)R.10s12m5M' --flash 0.5 --gap 1,3 --width 20")
      == printed(expected)
  })
}

test "rounds half a cell up, and leaves the rest to the last phase" with scenarios {
  expected = """
    Oc(2)12s

    ···█████···███████████████████
    0  1    3  4                  12 s

    phase  from  to  length
    dark      0   1       1
    light     1   3       2
    dark      3   4       1
    light     4  12       8

    10 s light + 2 s dark = 12 s
    """
  with_tool(() => {
    expect run_command("timeline 'Oc(2)12s' --eclipse 1 --gap 2 --width 30") == printed(expected)
  })
}

test "draws the widest timeline" with scenarios {
  expected = """
    VQ(3)5s (with usual flash and gap lengths)

    ████████············████████············████████{"·".repeat(152)}
    0       0.2         0.5     0.7         1       1.2{" ".repeat(149)}5 s

    phase  from   to  length
    light     0  0.2     0.2
    dark    0.2  0.5     0.3
    light   0.5  0.7     0.2
    dark    0.7    1     0.3
    light     1  1.2     0.2
    dark    1.2    5     3.8

    0.6 s light + 4.4 s dark = 5 s
    """
  with_tool(() => {
    expect run_command("timeline 'VQ(3)5s' --width 200") == printed(expected)
  })
}

test "draws a south cardinal mark at a chosen width" with scenarios {
  expected = """
    Q(6)+LFl.15s

    █···█···█···█···█···█···██████████······································
    0   1   2   3   4   5   6         8                                     15 s

    phase  from   to  length
    light     0  0.3     0.3
    dark    0.3    1     0.7
    light     1  1.3     0.3
    dark    1.3    2     0.7
    light     2  2.3     0.3
    dark    2.3    3     0.7
    light     3  3.3     0.3
    dark    3.3    4     0.7
    light     4  4.3     0.3
    dark    4.3    5     0.7
    light     5  5.3     0.3
    dark    5.3    6     0.7
    light     6    8       2
    dark      8   15       7

    3.8 s light + 11.2 s dark = 15 s
    """
  with_tool(() => {
    expect run_command("timeline 'Q(6)+LFl.15s' --flash 0.3,2 --gap 0.7 --width 72")
      == printed(expected)
  })
}

test "draws a fixed light at the least width" with scenarios {
  expected = """
    F.R

    ██████████
    always lit
    """
  with_tool(() => {
    expect run_command("timeline F.R --width 10") == printed(expected)
  })
}

test "rounds the last phase too if no width is given" with scenarios {
  expected = """
    Oc(2)8s (with usual eclipse and gap lengths)

    ········████████········██████████████████████████████████████
    0       1       2       3                                     8 s

    phase  from  to  length
    dark      0   1       1
    light     1   2       1
    dark      2   3       1
    light     3   8       5

    6 s light + 2 s dark = 8 s
    """
  with_tool(() => {
    expect run_command("timeline 'Oc(2)8s'") == printed(expected)
  })
}

test "refuses any other width, and gives the range" with scenarios {
  width = each("9", "201", "40.5", "0", "-20", "wide", "''", "99999999999999999999")
  with_tool(() => {
    expect run_command("timeline Iso.4s --width {width}")
      == stopped(2, "a width is a whole number from 10 to 200")
  })
}

test "says what width a light needs if a phase would be hidden" with scenarios {
  with_tool(() => {
    expect run_command("timeline 'VQ(9)10s' --width 17") == stopped(
      2,
      "this light has 18 phases, and each needs a cell, so --width has to be at least 18",
    )
    expect run_command("timeline 'VQ(9)10s' --width 18").stdout.contains("\n{"█·".repeat(9)}\n")
  })
}

test "only timeline takes a width" with scenarios {
  command = each("explain F", "identify on 1", "match on 1", "chart")
  with_tool(() => {
    expect run_command("timeline --help").stdout.contains("--width CELLS")
    refused = run_command("{command} --width 20")
    expect refused.exit_code == 2 and refused.stderr.contains("unknown option --width")
  })
}

test "refuses an option that's given twice, and names it" with scenarios {
  (command, option) = each(
    ("timeline 'Fl(2)10s' --flash 0.5 --flash 1 --gap 1", "--flash"),
    ("timeline 'Fl(2)10s' --gap 1 --flash 0.5 --gap=1", "--gap"),
    ("timeline --eclipse 1 Oc.5s --eclipse 1", "--eclipse"),
    ("timeline F --width 20 --width 30", "--width"),
    ("identify on 1 --color red --color red", "--color"),
    ("identify on 1 --tolerance 0.25 --tolerance 0.25", "--tolerance"),
    ("match on 1 --chart bay.csv --chart bay.csv", "--chart"),
    ("match --color red on 1 --color white", "--color"),
    ("match on 1 --tolerance=1 --tolerance=2", "--tolerance"),
  )
  with_tool(() => {
    refused = run_command(command)
    expect refused.exit_code == 2 and refused.stdout == ""
    expect refused.stderr.contains("{option} was given twice")
  })
}

test "lists a chart" with scenarios {
  expected = """
    light  label    one period
    Outer  Fl.5s    on 0.5 off 4.5
    Inner  Fl.G.5s  not given
    Quay   F        always on
    """
  with_tool(() => {
    expect run_command("chart bay.csv") == printed(expected)
    expect run_command("chart").stdout.contains("Gannet Head")
    expect run_command("chart gone.csv") == stopped(2, "gone.csv: no such file or folder")
    expect run_command("chart bad.csv")
      == stopped(2, "bad.csv: line 2: Fl has no period, so it can't be timed")
  })
}

test "lists a period that the lengths or the label settle, and no other" with scenarios {
  expected = """
    light   label      one period
    Mole    Fl(2)R.6s  on 0.5 off 1 on 0.5 off 4
    Sector  Oc.WR.6s   not given
    Lead    Iso.4s     on 2 off 2
    Quay    F.G        always on
    """
  with_tool(() => { expect run_command("chart timings.csv") == printed(expected) })
}

test "reports both lights that fit, wherever the watch began" with scenarios {
  readings = each(
    "on 0.5 off 1.1 on 0.5 off 3 on 0.4 off 4.5",
    "off 3 on 0.4 off 4.5 on 0.5 off 1.1 on 0.5",
    "off 2 on 0.5 off 1.1 on 0.5 off 3 on 0.4 off 2.5",
  )
  expected = """
    2 lights fit within 0.25 s.

    light           label              off by
    Middle Ground   Fl(2+1)R.10s12m5M  0.1 s
    Tinker's Elbow  Fl(2+1)G.10s8m4M   0.2 s
    """
  with_tool(() => {
    expect run_command("match {readings}") == printed(expected)
    expect run_command("match", input: readings) == printed(expected)
  })
}

test "lights that fit equally well keep their chart order" with scenarios {
  expected = """
    2 lights fit within 0.25 s.

    light          label        off by
    Herring Spit   Fl.R.4s5m3M  0.05 s
    Widow's Ledge  Fl.G.4s5m3M  0.05 s
    """
  with_tool(() => {
    expect run_command("match", input: "off 3.55\non 0.45\n") == printed(expected)
  })
}

test "a sector light without lengths can fit better than a light with them" with scenarios {
  expected = """
    2 lights fit within 0.25 s.

    light  label       off by
    Bare   Fl(2)WR.6s  0 s
    Timed  Fl(2)R.6s   0.2 s
    """
  with_tool(() => {
    expect run_command("match --chart doubles.csv --color red on 0.6 off 1 on 0.6 off 3.8")
      == printed(expected)
  })
}

test "a phase that's timed in two parts has one tolerance for both" with scenarios {
  with_tool(() => {
    expect run_command("match off 3.8 on 0.5 off 5.3") == stopped(
      1,
      "no light fits within 0.25 s. Time at least one whole period, or raise --tolerance",
    )
  })
}

test "matches a south cardinal mark from partway through its long flash" with scenarios {
  readings = "on 1 off 7 on 0.5 off 0.5 on 0.6 off 0.4 {"on 0.5 off 0.5 ".repeat(4)}on 1"
  expected = """
    1 light fits within 0.25 s.

    light        label         off by
    South Shoal  Q(6)+LFl.15s  0.1 s
    """
  with_tool(() => { expect run_command("match {readings}") == printed(expected) })
}

test "matches a supplied chart" with scenarios {
  with_tool(() => {
    expect run_command("match on 1 off 4 --chart bay.csv --color G --tolerance 0")
      == printed("1 light fits within 0 s.\n\nlight  label    off by\nInner  Fl.G.5s  0 s")
    expect run_command("match on 1 off 9 --chart bay.csv") == stopped(
      1,
      "no light fits within 0.25 s. Time at least one whole period, or raise --tolerance",
    )
    expect run_command("match on 1 --color pink")
      == stopped(2, "a color is one of: white, red, green, yellow, blue, violet, orange, amber")
  })
}

test "refuses a chart whose lengths are under another name" with scenarios {
  command = each("match --chart units.csv on 1.5 off 2 on 1.5 off 5", "chart units.csv")
  with_tool(() => {
    expect run_command(command) == stopped(
      2,
      "units.csv: the column \"flash (s)\" has to be named just flash, or its lengths can't be read",
    )
  })
}

test "writes the likely label" with scenarios {
  doubtful = """
    Fl.10s
    One white flash every 10 seconds.

    It could also be Fl.6s or Fl.7.5s or Fl.8s. Time more than two whole periods to be sure.
    """
  with_tool(() => {
    expect run_command("identify on 0.5 off 1.1 on 0.4 off 3 on 0.5 off 4.6 --color red")
      == printed("Fl(2+1)R.10s\nRed flashes in groups of 2 and 1 every 10 seconds.")
    expect run_command("identify off 4 on 0.5 off 5.5") == printed(doubtful)
    expect run_command("identify off 4 on 0.5 off 5.5 --color white") == printed(doubtful)
    expect run_command("identify on 1 off 3 on 1 off 4 on 1 off 5 --tolerance 0.1") == stopped(
      1,
      "no label fits within 0.1 s. Time at least one whole period, or raise --tolerance",
    )
  })
}

test "names a white cardinal mark's side" with scenarios {
  readings =
    "on 0.3 off 0.7 on 0.4 off 0.6 on 0.3 off 7.7 on 0.3 off 0.7 on 0.3 off 0.8 on 0.3 off 7.6"
  expected = """
    Q(3)10s
    Quick white flashes in groups of 3 every 10 seconds.
    This is the light of an east cardinal mark: pass east of it.

    It could also be Fl(3)10s.
    """
  red = """
    Q(3)R.10s
    Quick red flashes in groups of 3 every 10 seconds.

    It could also be Fl(3)R.10s.
    """
  with_tool(() => {
    expect run_command("identify {readings}") == printed(expected)
    expect run_command("identify {readings} --color red") == printed(red)
  })
}

test "names no side for a watch of under 15 seconds" with scenarios {
  beat = "on 0.3 off 0.7 "
  expected = """
    Q
    Continuous quick white flashes.
    Time at least 15 seconds to tell which cardinal mark this may be.

    It could also be VQ or Fl.1s or Iso.1s.
    """
  with_tool(() => {
    expect run_command("identify {beat.repeat(3)}") == printed(expected)
    expect run_command("identify {beat.repeat(14)} on 0.3 off 0.699").stdout.contains("at least 15")
    expect run_command("identify {beat.repeat(15)}").stdout.contains("pass north of it")
  })
}

test "writes a quick label after a slower single flash" with scenarios {
  with_tool(() => {
    expect run_command("identify on 0.5 off 1 on 0.5 off 1")
      == printed("Fl.1.5s\nOne white flash every 1.5 seconds.\n\nIt could also be Iso.1.5s or Q.")
  })
}

test "places a quick label before the last rounding" with scenarios {
  expected = """
    Iso.1s
    Equal spells of white light and darkness every second.

    It could also be Q.
    """
  with_tool(() => {
    expect run_command("identify off 0.7 on 0.4 off 0.75 on 0.6") == printed(expected)
  })
}

test "reads readings that were saved with a byte-order mark" with scenarios {
  with_tool(() => {
    expect run_command("identify", input: "\u{FEFF}on 0.5\r\noff 9.5\r\n")
      == printed("Fl.10s\nOne white flash every 10 seconds.")
  })
}

test "a single light with near halves gets both labels" with scenarios {
  flashing = "Fl.2.5s\nOne white flash every 2.5 seconds."
  occulting = "Oc.R.2.5s\nRed light, briefly darkened once every 2.5 seconds."
  even = "Iso.4s\nEqual spells of white light and darkness every 4 seconds."
  periods = each(3, 10)
  with_tool(() => {
    expect run_command("identify {"on 1 off 1.5 ".repeat(periods)}")
      == printed("{flashing}\n\nIt could also be Iso.2.5s.")
    expect run_command("identify {"off 1 on 1.5 ".repeat(periods)} --color red")
      == printed("{occulting}\n\nIt could also be Iso.R.2.5s.")
    expect run_command("identify on 2.2 off 1.8") == printed("{even}\n\nIt could also be Oc.4s.")
    expect run_command("identify on 2.125 off 1.875") == printed(even)
  })
}

test "a group with uneven gaps gets each label that fits" with scenarios {
  split = "Fl(2+1)6s\nWhite flashes in groups of 2 and 1 every 6 seconds."
  whole = "Fl(3)10s\nWhite flashes in groups of 3 every 10 seconds."
  faultless = "on 0.5 off 0.5 on 0.5 off 1 on 0.5 off 3 "
  rough = each(
    "on 0.5 off 0.4 on 0.5 off 1 on 0.5 off 3.1 {faultless}on 0.5 off 0.6 on 0.5 off 1 on 0.5 off 2.9",
    "on 0.5 off 0.4 on 0.5 off 1.1 on 0.5 off 3 on 0.5 off 0.6 on 0.5 off 0.9 on 0.5 off 3",
  )
  with_tool(() => {
    expect run_command("identify {rough}") == printed(split)
    expect run_command("identify {faultless.repeat(3)}")
      == printed("{split}\n\nIt could also be Fl(3)6s.")
    expect run_command("identify on 0.5 off 0.9 on 0.4 off 1.2 on 0.6 off 6.5")
      == printed("{whole}\n\nIt could also be Fl(2+1)10s.")
  })
}

test "takes a watch as cut short, sooner than repeat a label's groups" with scenarios {
  with_tool(() => {
    expect run_command("identify on 0.5 off 1 on 0.5 off 8 on 0.5 off 1 on 0.5 off 4")
      == printed("Fl(2)10s\nWhite flashes in groups of 2 every 10 seconds.")
  })
}

test "says that a reading may have slipped if the first label's groups are rare" with scenarios {
  group = "on 0.5 off 1 on 0.5"
  twice = """
    Fl(2+2)20s
    White flashes in groups of 2 and 2 every 20 seconds.
    Such groups are rare, so a reading may have slipped. Time it again, or raise --tolerance.
    """
  thrice = """
    Fl(2+2+2)30.5s
    White flashes in groups of 2, 2 and 2 every 30.5 seconds.
    Such groups are rare, so a reading may have slipped. Time it again, or raise --tolerance.

    It could also be Fl(2+2)20.5s. Time more than two whole periods to be sure.
    """
  with_tool(() => {
    expect run_command("identify {group} off 7.7 {group} off 8.3") == printed(twice)
    expect run_command("identify {group} off 8 {group} off 8.6 {group} off 8") == printed(thrice)
  })
}

test "one short period keeps its (2+1) label, though it began at an awkward phase" with scenarios {
  advice = "Time more than two whole periods to be sure."
  flashing = "Fl.2.5s\nOne white flash every 2.5 seconds."
  occulting = "Oc.4s\nWhite light, briefly darkened once every 4 seconds."
  with_tool(() => {
    expect run_command("identify on 0.5 off 1.8 on 0.5 off 2.1 on 0.5 off 0.6")
      == printed("{flashing}\n\nIt could also be Fl(2+1)6s. {advice}")
    expect run_command("identify on 1 off 1 on 3 off 1 on 3 off 1")
      == printed("{occulting}\n\nIt could also be Oc(2+1)10s. {advice}")
  })
}

test "six readings of over 15 seconds are only taken in the order given" with scenarios {
  with_tool(() => {
    expect run_command("identify off 4 on 0.5 off 9.5 on 0.5 off 9.5 on 0.5")
      == printed("Fl.10s\nOne white flash every 10 seconds.")
  })
}

test "rounds a period to the further half second if only that one fits" with scenarios {
  with_tool(() => {
    expect run_command("identify on 1.2 off 1.2 on 0.9 off 1.1")
      == printed("Iso.2s\nEqual spells of white light and darkness every 2 seconds.")
  })
}

test "a reader that goes away ends the tool with 141" with scenarios {
  with_tool(() => {
    process = start_command("explain F")
    process.close_output()
    expect process.wait_for_exit(1m) == 141
  })
}
