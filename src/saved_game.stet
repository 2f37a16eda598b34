// What's kept of a game while the player is away.
part of app

import ./flaw { Flaw }

// The customer isn't here, since the seed and the number give the same one again.
pub data SavedGame {
  snips: Cut,
  day: Day,
  selected: Lock,
  hinted: Set<Lock>,
  tried: Set<Cut>,
  // What each day was last seen with, from day 1.
  seen: List<Cut>,
}

// Says that the rules allow this game with this customer.
pub spec fn SavedGame.suits(self, customer: Customer) -> Bool {
  customer.hair().allows(@snips)
    and @day <= @seen.size <= customer.last_day()
    and @tried.is_empty() == @seen.is_empty()
    and every cut in @tried { customer.hair().allows(cut) }
    and every at in 0..@seen.size {
      @tried.has(@seen[at]) and (at >= @day or @seen[at] == @snips)
    }
}

pub spec fn SavedGame.describes(self, app: App) -> Bool {
  @snips == app.haircut.snips
    and @day == app.day
    and @selected == app.selected
    and @hinted == app.hinted
    and @tried == app.tried
    and @seen == app.seen
}

// The same game without what a save leaves out: the refused key, the run and the light.
pub spec fn App.at_rest(self) -> App {
  App { ..self, refusal: none, is_running: false, is_lit: false }
}

pub fn App.saved(self) -> SavedGame {
  claim result.describes(self) and result.suits(@customer)

  SavedGame {
    snips: @haircut.snips,
    day: @day,
    selected: @selected,
    hinted: @hinted,
    tried: @tried,
    seen: @seen,
  }
}

pub fn App.resume(seed: Int, number: Number, saved: SavedGame) -> App {
  claim succeeds == saved.suits(Customer.new(seed, number))
  claim if succeeds { saved.describes(result) and result == result.at_rest() }
  claim if succeeds {
    result.seed == seed
      and result.number == number
      and result.customer == Customer.new(seed, number)
  }

  customer = Customer.new(seed, number)
  hair = customer.hair()
  haircut = Haircut.of(hair, saved.snips) else fail Flaw.short_lock
  if not saved.tried.all(cut => hair.allows(cut)) { fail Flaw.short_lock }
  if max(saved.day, saved.seen.size) > customer.last_day() { fail Flaw.late_day }
  if any at in 0..saved.day { saved.seen.get(at) != saved.snips } { fail Flaw.skipped_day }
  if saved.tried.is_empty() != saved.seen.is_empty() { fail Flaw.miscounted_tries }

  for cut in saved.seen {
    if not hair.allows(cut) { fail Flaw.short_lock }
    if not saved.tried.has(cut) { fail Flaw.miscounted_tries }
  }

  App {
    seed,
    number,
    customer,
    haircut,
    day: saved.day,
    selected: saved.selected,
    hinted: saved.hinted,
    tried: saved.tried,
    seen: saved.seen,
  }
}

// A save leaves nothing else out: it describes just one game at rest with a given customer.
pub proof fn one_game_per_save(saved: SavedGame, left: App, found: App) {
  require saved.describes(left) and saved.describes(found)
  require found.seed == left.seed
    and found.number == left.number
    and found.customer == left.customer
  require found == found.at_rest()
  claim found == left.at_rest()
}
