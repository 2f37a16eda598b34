import ./hair { Hair }
import ./samples { even_hair, picture_of, picture_of_one }

fn rows_of(picture: Picture, lock: Lock) -> (Int, Int) {
  first = picture.pixels.find(:hair(lock)) else panic("the lock is hidden")
  last = picture.pixels.find_last_where(pixel => pixel == :hair(lock)) else panic("it's hidden")
  (first / portrait.width, last / portrait.width)
}

expect Lock.all.all(lock => outermost_first.has(lock))

test "a lock stands while it's short, and then falls" {
  lock = each(Lock.all)
  expect picture_of([(lock, 49)]).pose_of(lock) == :standing
  expect picture_of([(lock, 50)]).pose_of(lock) == :falling
}

test "a standing lock grows upward, and a falling one downward" {
  expect rows_of(picture_of([(:top, 40)]), :top).0 == rows_of(picture_of([(:top, 20)]), :top).0 - 2
  expect rows_of(picture_of([(:nape, 80)]), :nape).1 == 30
  expect rows_of(picture_of([(:nape, 80)], day: 10), :nape).1 == 32
}

test "a long lock falls over its short neighbor, holds it down and hides it" {
  (upper, lower) =
    each((Lock.forelock, Lock.fringe), (Lock.top, Lock.above_ear), (Lock.crown, Lock.back))
  expect picture_of([(lower, 30)]).shows(lower)
  picture = picture_of([(upper, 160), (lower, 30)])
  expect picture.pose_of(lower) == :held_down and not picture.shows(lower)
}

test "a short lock is held down just when a long one reaches its root, whichever is drawn first" {
  long = each(Lock.all)
  for length in 50..=328 {
    picture = picture_of_one(long, length)
    if picture.pose_of(long) is :sprung { continue }
    reached = strokes.covered_by(long, length, :falling)
    for short in Lock.all.filter(lock => picture.pose_of(lock) is :standing | :held_down) {
      expect (picture.pose_of(short) is :held_down) == reached[strokes.root_position(short)]
    }
  }
}

test "a lock that's long enough shows below the one that lies on it" {
  expect picture_of([(:crown, 120), (:back, 120)]).shows(:back)
}

test "only the cowlick springs up, and only at its awkward length" {
  (lock, length) = (each(Lock.all), each(69, 70, 79, 80))
  is_sprung = picture_of([(lock, length)]).pose_of(lock) is :sprung
  expect is_sprung == (lock == :crown and length is 70 | 79)
}

test "a sprung cowlick rises above the rest" {
  expect rows_of(picture_of([(:crown, 70), (:top, 160)]), :crown).0 == 1
}

test "any hair can be drawn on any day, and what stands can be seen" (hair: Hair, day: Day) {
  picture = Picture.of(Haircut.uncut(hair), day)
  expect picture.pixels.size == portrait.width * portrait.height
  for lock in Lock.all {
    if picture.pose_of(lock) is :standing | :sprung { expect picture.shows(lock) }
  }
}

// Returns whether hair that lies down hides any part of a lock that sticks up.
fn buries_a_tuft(haircut: Haircut, day: Day) -> Bool {
  picture = Picture.of(haircut, day)
  for lock in Lock.all {
    pose = picture.pose_of(lock)
    if pose is :falling | :held_down { continue }
    for at, is_covered in strokes.covered_by(lock, haircut.length_on(day, lock), pose) {
      is_upright =
        picture.pixels[at] is :hair(shown) and picture.pose_of(shown) is :standing | :sprung
      if is_covered and not is_upright { return true }
    }
  }

  false
}

test "a short lock stands in front of a long one that misses its root" {
  (short, long) = each((Lock.temple, Lock.forelock), (Lock.behind_ear, Lock.crown))
  var haircut = Haircut.uncut(even_hair(100))
  haircut.trim_to(short, 40)
  picture = Picture.of(haircut, 0)
  expect picture.pose_of(short) == :standing and picture.pose_of(long) == :falling
  expect not buries_a_tuft(haircut, 0)
}

test "no part of a lock that sticks up is buried" (hair: Hair, lengths: [u8; 9], day: Day) {
  var haircut = Haircut.uncut(hair)
  for lock in Lock.all { haircut.trim_to(lock, lengths[Int(lock)]) }
  expect not buries_a_tuft(haircut, day)
}
