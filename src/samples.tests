// Helpers that several modules' tests share.
import colors as srgb
import random { Rng }
import ./app { App }
import ./hair { ChairLength, Day, Hair, Haircut, Length, Lock }
import ./light { Light }
import ./picture { Picture }
import ./request { Topic }
import ./shift { Shift }
import ./strokes

pub fn even_hair(length: ChairLength) -> Hair {
  Hair { lengths: [length; 9], growth: [2; 9], cowlick: :crown, awkward_length: 70, streak: :back }
}

// Every lock is as short as it can be, but for those that are listed.
pub fn picture_of(lengths: [(Lock, ChairLength)], day: Day = 0) -> Picture {
  var hair = even_hair(10)
  for (lock, length) in lengths { hair.lengths[Int(lock)] = length }
  Picture.of(Haircut.uncut(hair), day)
}

// One lock has this length, which may take weeks to reach, and the rest are as short as can be.
pub fn picture_of_one(lock: Lock, length: Length, streak: Lock? = none) -> Picture {
  day = max(length - 160, 0).ceil_div(4)
  var hair = Hair { ..even_hair(10), growth: [1; 9], streak }
  hair.growth[Int(lock)] = 4
  hair.lengths[Int(lock)] = length - 4 * day
  Picture.of(Haircut.uncut(hair), day)
}

// Returns pictures such as a player could see. Many of their locks are short, since long ones hide
// everything else.
pub fn random_pictures(seed: Int, count: Size) -> List<Picture> {
  var rng = random.new(seed)
  List.filled_by(count, _ => Picture.of(Haircut.uncut(random_hair(edit rng)), rng.between(1, 42)))
}

pub fn random_hair(edit rng: Rng) -> Hair {
  var hair = even_hair(10)
  hair.cowlick = [Lock.forelock, :top, :crown][rng.below(3)]
  hair.streak = rng.choice([Lock.fringe, :above_ear, :back])
  for edit length in hair.lengths { length = rng.between(10, [30, 80, 160][rng.below(3)]) }
  for edit growth in hair.growth { growth = min(rng.between(1, 4), rng.between(1, 4)) }
  hair
}

pub fn light_on(picture: Picture, lock: Lock, length: Length, take judged: List<Topic>) -> Light {
  Light { lock, stencil: strokes.covered_by(lock, length, picture.pose_of(lock)), judged }
}

// Returns the color that a terminal shows for a number from 16 up.
fn shown_for(number: u8) -> srgb.Color {
  if number >= 232 {
    gray = 8 + 10 * (number - 232)
    return srgb.rgb(gray, gray, gray)
  }

  levels: [u8; 6] = [0, 95, 135, 175, 215, 255]
  at = number - 16
  srgb.rgb(levels[at / 36], levels[at / 6 % 6], levels[at % 6])
}

// Returns whether one pixel of a color can be picked out against the other. In Oklab, black and
// white are 1 apart, and two large patches can just be told apart at 0.02.
pub fn stands_out(color: u8, against: u8) -> Bool {
  (a, b) = (shown_for(color).to_oklab(), shown_for(against).to_oklab())
  ((a.0 - b.0).powi(2) + (a.1 - b.1).powi(2) + (a.2 - b.2).powi(2)).sqrt() >= 0.08
}

pub fn recut(edit app: App, wanted: Haircut) {
  app.rewind()
  for lock in Lock.all {
    app.select(lock)
    while app.haircut.snips_of(lock) < wanted.snips_of(lock) { app.snip() }
    while app.haircut.snips_of(lock) > wanted.snips_of(lock) { app.take_back_snip() }
  }
}

pub fn step_to(edit app: App, day: Day) {
  while app.day < day { app.step_forward() }
}

// Returns a game in which the locks were cut to these lengths, and have grown until `day`.
pub fn game_on_day(seed: Int, number: Int, lengths: [Int], day: Day) -> App {
  var app = App.new(seed, number), haircut = copy app.haircut
  for at, length in lengths { haircut.trim_to(Lock.all[at], length) }
  recut(edit app, haircut)
  step_to(edit app, day)
  app
}

pub fn game_in(shift: Shift) -> App { shift.app else panic("the shift is over") }

// Delights a customer who has just come in, with this many hints and tries.
pub fn delight(edit shift: Shift, hints: Int = 0, tries: Int = 1) {
  customer = game_in(shift).customer
  for lock in Lock.all {
    shift.make(:select(lock))
    if Int(lock) < hints { shift.make(:ask_for_hint) }
    for _ in 0..customer.solution.snips_of(lock) {
      if game_in(shift).tally().tries < tries - 1 {
        shift.make(:step_forward)
        shift.make(:rewind)
      }

      shift.make(:snip)
    }
  }

  for _ in 0..customer.last_day() { shift.make(:step_forward) }
}

pub fn serve(edit shift: Shift, hints: Int = 0, tries: Int = 1) {
  delight(edit shift, hints, tries)
  shift.make(:call_next)
}
