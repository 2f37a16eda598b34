// What's kept of a game while the player is away.
part of app

// The customer isn't here, since the seed and the number give the same one again.
pub data SavedGame {
  snips: Cut,
  day: Day,
  selected: Lock,
  hinted: Set<Lock>,
  tried: Set<Cut>,
  // What each day was last seen with, from day 1.
  seen: List<Cut>,
}

// Why no play could have led to a save. `message` finishes the sentence "It holds".
pub table Flaw     | message: LogLine {
  seventh_customer | "a seventh customer"
  early_closing    | "a shift that closed before its sixth customer"
  unearned_tip     | "a tip from a customer who never left the chair"
  short_lock       | "a lock under 10 mm"
  late_day         | "a day after the last occasion"
  skipped_day      | "a day that the haircut never reached"
  miscounted_tries | "marks that don't match the haircuts tried"
}

pub fn App.saved(self) -> SavedGame {
  SavedGame {
    snips: @haircut.snips,
    day: @day,
    selected: @selected,
    hinted: @hinted,
    tried: @tried,
    seen: List.filled_by(@seen.size, at => @seen[at + 1].snips),
  }
}

pub fn App.resume(seed: Int, number: Number, saved: SavedGame) -> App {
  customer = Customer.new(seed, number)
  hair = customer.hair()
  haircut = Haircut.of(hair, saved.snips) else fail Flaw.short_lock
  if not saved.tried.all(cut => hair.allows(cut)) { fail Flaw.short_lock }
  if max(saved.day, saved.seen.size) > customer.last_day() { fail Flaw.late_day }
  if any at in 0..saved.day { saved.seen.get(at) != saved.snips } { fail Flaw.skipped_day }
  if saved.tried.is_empty() != saved.seen.is_empty() { fail Flaw.miscounted_tries }

  var seen = Map<Day, Haircut>()
  for at, cut in saved.seen {
    seen[at + 1] = Haircut.of(hair, cut) else fail Flaw.short_lock
    if not saved.tried.has(cut) { fail Flaw.miscounted_tries }
  }

  App {
    seed,
    number,
    customer,
    haircut,
    day: saved.day,
    selected: saved.selected,
    hinted: saved.hinted,
    tried: saved.tried,
    seen,
  }
}
