// The state of a game, and what the player can do to it. This module knows nothing about the
// screen.
import ./hair { Day, Hair, Haircut, Lock, last_day, lock_count }

// Why the last key did nothing.
pub table Refusal | message: Str {
  not_in_chair    | "You can only cut in the chair. Press r to rewind."
  too_short       | "That lock is as short as the scissors go."
  not_snipped     | "That lock is as long as it was when it came in."
}

pub type App {
  pub readonly haircut: Haircut,
  pub readonly day: Day = 0,
  pub readonly selected: Lock = :fringe,
  pub readonly refusal: Refusal? = none,
}

pub fn App.new(hair: Hair) -> App { App { haircut: Haircut.uncut(hair) } }

pub fn App.is_in_chair(self) -> Bool { @day == 0 }

pub fn App.select(edit self, lock: Lock) {
  @selected = lock
  @refusal = none
}

// The selection goes around the head, so the fringe comes after the temple.
pub fn App.select_next(edit self) { @select(Lock.all[(Int(@selected) + 1) % lock_count]) }

pub fn App.select_previous(edit self) {
  @select(Lock.all[(Int(@selected) + lock_count - 1) % lock_count])
}

pub fn App.snip(edit self) {
  claim if old @day > 0 { @haircut == old @haircut }

  @refusal = if not @is_in_chair() {
    :not_in_chair
  } else if @haircut.snip(@selected) {
    none
  } else {
    :too_short
  }
}

pub fn App.take_back_snip(edit self) {
  claim if old @day > 0 { @haircut == old @haircut }

  @refusal = if not @is_in_chair() {
    :not_in_chair
  } else if @haircut.take_back_snip(@selected) {
    none
  } else {
    :not_snipped
  }
}

fn App.go_to(edit self, day: Day) {
  @day = day
  @refusal = none
}

pub fn App.step_forward(edit self) {
  claim @haircut == old @haircut

  if @day < last_day { @go_to(@day + 1) }
}

pub fn App.step_back(edit self) {
  claim @haircut == old @haircut

  if @day > 0 { @go_to(@day - 1) }
}

pub fn App.rewind(edit self) {
  claim @haircut == old @haircut and @day == 0

  @go_to(0)
}
