// The shape of a haircut on a given day. The screen paints this picture and requests are judged
// from it, so the two can't disagree.
import ./hair { Day, Hair, Haircut, Length, Lock, lock_count }
import ./portrait { Part, pixel_count }
import ./strokes { Pose, Stencil }

// A lock this long is too heavy to stand.
pub const falling_length = 50

// What shows at one point. Whatever is behind it isn't in the picture.
pub type Pixel = bare(Part) | hair(Lock)

pub type Picture {
  pub readonly pixels: [Pixel; pixel_count],
  pub readonly streak: Lock?,
  poses: [Pose; lock_count],
}

// Each lock lies over those that come after it.
const outermost_first: [Lock; lock_count] = [
  :forelock,
  :top,
  :crown,
  :fringe,
  :temple,
  :above_ear,
  :behind_ear,
  :back,
  :nape,
]

fn choose_pose(length: Length, is_awkward: Bool, is_under_another: Bool) -> Pose {
  if is_awkward { return :sprung }
  if length >= falling_length { return :falling }
  if is_under_another { :held_down } else { :standing }
}

// The cowlick springs up for a span of 10 mm. Otherwise a lock falls from 50 mm, and no sooner.
spec fn suits(pose: Pose, hair: Hair, lock: Lock, length: Int) -> Bool {
  if lock == hair.cowlick and 0 <= length - hair.awkward_length < 10 { return pose is :sprung }
  if length >= 50 { pose is :falling } else { pose is :standing | :held_down }
}

spec fn covers(haircut: Haircut, day: Day, lock: Lock, pose: Pose, at: Int) -> Bool {
  0 <= at < pixel_count and strokes.covered_by(lock, haircut.length_on(day, lock), pose)[at]
}

fn bare_pixels() -> [Pixel; pixel_count] {
  claim every at in 0..pixel_count { result[at] is :bare(_) }

  var pixels = [Pixel.bare(:air); pixel_count]
  for at, part in portrait.parts { pixels[at] = :bare(part) }
  pixels
}

pub fn Picture.of(haircut: Haircut, day: Day) -> Picture {
  claim never panics
  claim terminates
  claim result.streak == haircut.hair.streak
  claim every lock: Lock {
    suits(result.pose_of(lock), haircut.hair, lock, haircut.length_on(day, lock))
  }

  // A lock shows only where that day's length reaches, and there's hair wherever it does reach.
  claim every at in 0..pixel_count {
    if result.pixels[at] is :hair(lock) { covers(haircut, day, lock, result.pose_of(lock), at) }
  }

  claim every lock: Lock {
    every at in 0..pixel_count {
      if covers(haircut, day, lock, result.pose_of(lock), at) { result.pixels[at] is :hair(_) }
    }
  }

  var picture = Picture {
    pixels: bare_pixels(),
    streak: haircut.hair.streak,
    poses: [:standing; lock_count],
  }

  for done, lock in outermost_first {
    invariant every drawn in outermost_first[..done] {
      suits(picture.pose_of(drawn), haircut.hair, drawn, haircut.length_on(day, drawn))
    }

    invariant every at in 0..pixel_count {
      if picture.pixels[at] is :hair(drawn) {
        outermost_first[..done].has(drawn)
          and covers(haircut, day, drawn, picture.pose_of(drawn), at)
      }
    }

    invariant every drawn in outermost_first[..done] {
      every at in 0..pixel_count {
        if covers(haircut, day, drawn, picture.pose_of(drawn), at) {
          picture.pixels[at] is :hair(_)
        }
      }
    }

    length = haircut.length_on(day, lock)
    pose = choose_pose(length, haircut.hair.is_awkward(lock, length), picture.lies_on_root(lock))
    picture.add(lock, pose, strokes.covered_by(lock, length, pose))
  }

  picture
}

fn Picture.add(edit self, lock: Lock, pose: Pose, stencil: Stencil) {
  claim @streak == old @streak
  claim every other: Lock {
    @pose_of(other) == if other == lock { pose } else { (old self).pose_of(other) }
  }

  claim every at in 0..pixel_count {
    @pixels[at] == (old @pixels)[at] or (stencil[at] and @pixels[at] == :hair(lock))
  }

  claim every at in 0..pixel_count {
    if stencil[at] { @pixels[at] is :hair(_) }
  }

  @poses[Int(lock)] = pose
  for at, is_covered in stencil {
    if is_covered and @is_in_front(pose, @pixels[at]) { @pixels[at] = :hair(lock) }
  }
}

pub fn Picture.pose_of(self, lock: Lock) -> Pose { @poses[Int(lock)] }

// Returns whether a lock in this pose shows in front of what's been drawn so far. A lock that
// counts as sticking up is never buried under one that lies down.
fn Picture.is_in_front(self, pose: Pose, drawn: Pixel) -> Bool {
  :hair(other) = drawn else return true
  match pose {
    :sprung => true
    :standing => @pose_of(other) is :falling | :held_down
    :falling | :held_down => false
  }
}

fn Picture.lies_on_root(self, lock: Lock) -> Bool {
  @pixels[strokes.root_position(lock)] is :hair(other) and @pose_of(other) is :falling
}

pub fn Picture.is_streak(self, pixel: Pixel) -> Bool { pixel is :hair(lock) and @streak == lock }

pub fn Picture.shows(self, lock: Lock) -> Bool { @pixels.has(:hair(lock)) }
