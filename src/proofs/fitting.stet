part of fitting

proof fn more_slack_fits(rhythm: Rhythm, seen: Observation, less: Int, more: Int) {
  require less <= more
  claim if could_make(rhythm, seen, less) { could_make(rhythm, seen, more) }
}

proof fn windows_decide_rhythm(rhythm: Rhythm, seen: Observation, windows: [Window], slack: Int) {
  require are_windows(seen, windows), windows.size == 2 * rhythm.groups.sum(), slack >= 0
  claim could_make(rhythm, seen, slack) == can_propose(rhythm, seen.starts_lit, windows, slack)

  prove every cycle: Cycle {
    if allows(rhythm, cycle) {
      fits(seen, cycle, slack) == fits_somewhere(cycle, seen.starts_lit, windows, slack)
    }
  } by {
    windows_decide_fit(seen, windows, cycle, slack)
  }
}
