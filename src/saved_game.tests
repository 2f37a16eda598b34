fn flaw_in(saved: SavedGame) -> Flaw? {
  _ = App.resume(1, 1, saved) catch flaw { return flaw }
  none
}

fn fringe_snipped(snips: hair.Snips) -> Cut { [snips, 0, 0, 0, 0, 0, 0, 0, 0] }

test "a game is refused if no play could have led to it" {
  // This customer's fringe is 160 mm long, and the last occasion is on day 30.
  (cut, other, too_short) = (fringe_snipped(15), fringe_snipped(1), fringe_snipped(16))
  good = SavedGame {
    snips: cut,
    day: 30,
    selected: :top,
    hinted: Set(),
    tried: Set.of([cut, other]),
    seen: List.filled(30, cut),
  }

  expect flaw_in(good) is none

  expect flaw_in(SavedGame { ..good, day: 0, snips: too_short }) == :short_lock
  expect flaw_in(SavedGame { ..good, tried: Set.of([cut, too_short]) }) == :short_lock
  expect flaw_in(SavedGame { ..good, day: 0, seen: [too_short] }) == :short_lock
  expect flaw_in(SavedGame { ..good, day: 31 }) == :late_day
  expect flaw_in(SavedGame { ..good, seen: List.filled(31, cut) }) == :late_day
  expect flaw_in(SavedGame { ..good, seen: List.filled(29, cut) }) == :skipped_day
  expect flaw_in(SavedGame { ..good, day: 2, seen: [other, cut] }) == :skipped_day
  expect flaw_in(SavedGame { ..good, snips: other }) == :skipped_day
  expect flaw_in(SavedGame { ..good, tried: Set.of([other]) }) == :miscounted_tries
  expect flaw_in(SavedGame { ..good, day: 0, seen: [] }) == :miscounted_tries
}
