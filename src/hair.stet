// A head of hair, and how it's cut and grows. Every length is in millimeters.

// The player numbers these from 1, in this order.
pub table Lock | title: Str {
  fringe       | "fringe"
  forelock     | "forelock"
  top          | "top"
  crown        | "crown"
  back         | "back"
  nape         | "nape"
  behind_ear   | "behind ear"
  above_ear    | "above ear"
  temple       | "temple"
}

pub const lock_count = 9
pub const snip_length = 10
pub const shortest = 10
pub const longest_on_arrival = 160
pub const fastest_growth = 4

// No occasion is further away than this.
pub const max_day = 42

// Day 0 is the day in the chair.
pub type Day = Int where 0 <= it <= max_day
pub type ChairLength = Int where shortest <= it <= longest_on_arrival
pub type DailyGrowth = Int where 1 <= it <= fastest_growth
pub type Length = Int where shortest <= it <= longest_on_arrival + fastest_growth * max_day
pub type Snips = Int where 0 <= it <= longest_on_arrival / snip_length

// How many snips each lock has had.
pub type Cut = [Snips; lock_count]

// The hair that a customer comes in with.
pub data Hair {
  lengths: [ChairLength; lock_count],
  growth: [DailyGrowth; lock_count],
  cowlick: Lock,
  // The cowlick misbehaves from this length until it has grown by one snip.
  awkward_length: ChairLength,
  // A lock that has gone white.
  streak: Lock? = none,
}

pub fn Hair.length_of(self, lock: Lock) -> ChairLength { @lengths[Int(lock)] }
pub fn Hair.growth_of(self, lock: Lock) -> DailyGrowth { @growth[Int(lock)] }

pub fn Hair.is_awkward(self, lock: Lock, length: Length) -> Bool {
  lock == @cowlick and @awkward_length <= length < @awkward_length + snip_length
}

pub fn Hair.allows(self, cut: Cut) -> Bool {
  every at in 0..lock_count { @lengths[at] - cut[at] * snip_length >= shortest }
}

// A haircut is a count of snips for each lock, so any value of this type can be given.
pub type Haircut { pub readonly hair: Hair, pub readonly snips: Cut }
  claim every at in 0..lock_count { @hair.lengths[at] - @snips[at] * snip_length >= shortest }

pub fn Haircut.uncut(hair: Hair) -> Haircut {
  claim result.hair == hair
  claim every lock: Lock { result.length_on(0, lock) == hair.length_of(lock) }

  Haircut { hair, snips: [0; lock_count] }
}

// Returns none if the cut would leave a lock too short.
pub fn Haircut.of(hair: Hair, cut: Cut) -> Haircut? {
  if hair.allows(cut) { Haircut { hair, snips: cut } } else { none }
}

pub fn Haircut.snips_of(self, lock: Lock) -> Snips { @snips[Int(lock)] }

pub fn Haircut.length_on(self, day: Day, lock: Lock) -> Length {
  @hair.length_of(lock) - @snips_of(lock) * snip_length + @hair.growth_of(lock) * day
}

// Returns false if the lock is too short to snip.
pub fn Haircut.snip(edit self, lock: Lock) -> Bool {
  claim @hair == old @hair
  claim result == ((old self).length_on(0, lock) >= shortest + snip_length)
  claim @length_on(0, lock) == (old self).length_on(0, lock) - if result { snip_length } else { 0 }
  claim every other: Lock {
    other == lock or @snips_of(other) == (old self).snips_of(other)
  }

  // Cutting never lengthens a lock, on that day or any later one.
  claim every day: Day, any_lock: Lock {
    @length_on(day, any_lock) <= (old self).length_on(day, any_lock)
  }

  if @length_on(0, lock) < shortest + snip_length { return false }
  @snips[Int(lock)] += 1
  true
}

// What's left of a lock that's `from` long, once it's been snipped down to `to` or as near as it
// goes.
pub spec fn trimmed(from: Int, to: Int) -> Int {
  from - snip_length * min(max(from - to, 0).ceil_div(snip_length), (from - shortest) / snip_length)
}

// Snips until the lock is no longer than `length`, or is as short as the scissors go.
pub fn Haircut.trim_to(edit self, lock: Lock, length: Int) {
  claim terminates
  claim @hair == old @hair
  claim every other: Lock {
    other == lock or @snips_of(other) == (old self).snips_of(other)
  }

  claim @length_on(0, lock) == trimmed((old self).length_on(0, lock), length)

  while @length_on(0, lock) > length and @snip(lock) {
    decreases @length_on(0, lock)
  }
}

// Returns false if the lock hasn't been snipped.
pub fn Haircut.take_back_snip(edit self, lock: Lock) -> Bool {
  claim @hair == old @hair
  claim result == ((old self).snips_of(lock) > 0)
  claim @snips_of(lock) == (old self).snips_of(lock) - if result { 1 } else { 0 }
  claim every other: Lock {
    other == lock or @snips_of(other) == (old self).snips_of(other)
  }

  if @snips_of(lock) == 0 { return false }
  @snips[Int(lock)] -= 1
  true
}

pub proof fn never_longer_than_it_came(haircut: Haircut, lock: Lock) {
  claim haircut.length_on(0, lock) <= haircut.hair.length_of(lock)
}

pub proof fn grows_by_its_own_amount(haircut: Haircut, lock: Lock, day: Day) {
  require day < max_day
  claim haircut.length_on(day + 1, lock) - haircut.length_on(day, lock)
    == haircut.hair.growth_of(lock)
}

pub proof fn cowlick_never_skips_its_awkward_length(haircut: Haircut, day: Day) {
  require day < max_day
  require haircut.length_on(day, haircut.hair.cowlick) < haircut.hair.awkward_length
  require haircut.length_on(day + 1, haircut.hair.cowlick) >= haircut.hair.awkward_length
  claim haircut.hair.is_awkward(
    haircut.hair.cowlick,
    haircut.length_on(day + 1, haircut.hair.cowlick),
  )
}

// With `snip`'s claims, this says that any haircut can be reached from uncut hair, a snip at a
// time.
pub proof fn scissors_reach_any_haircut(so_far: Haircut, wanted: Haircut, lock: Lock) {
  require so_far.hair == wanted.hair and so_far.snips_of(lock) < wanted.snips_of(lock)
  claim so_far.length_on(0, lock) >= shortest + snip_length
}
