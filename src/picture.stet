// The shape of a haircut on a given day. The screen paints this picture and requests are judged
// from it, so the two can't disagree.
import ./hair { Day, Hair, Haircut, Length, Lock, lock_count }
import ./portrait { Part, pixel_count }
import ./strokes { Pose }

// A lock this long is too heavy to stand.
pub const falling_length = 50

// What shows at one point. Whatever is behind it isn't in the picture.
pub type Pixel = bare(Part) | hair(Lock)

pub type Picture {
  pub readonly pixels: [Pixel; pixel_count],
  pub readonly streak: Lock?,
  poses: [Pose; lock_count],
}

// Each lock lies over those that come after it.
const outermost_first: [Lock; lock_count] = [
  :forelock,
  :top,
  :crown,
  :fringe,
  :temple,
  :above_ear,
  :behind_ear,
  :back,
  :nape,
]

fn choose_pose(length: Length, is_awkward: Bool, is_under_another: Bool) -> Pose {
  if is_awkward { return :sprung }
  if length >= falling_length { return :falling }
  if is_under_another { :held_down } else { :standing }
}

// The cowlick springs up for a span of 10 mm. Otherwise a lock falls from 50 mm, and no sooner.
spec fn suits(pose: Pose, hair: Hair, lock: Lock, length: Int) -> Bool {
  if lock == hair.cowlick and 0 <= length - hair.awkward_length < 10 { return pose is :sprung }
  if length >= 50 { pose is :falling } else { pose is :standing | :held_down }
}

fn bare_pixels() -> [Pixel; pixel_count] {
  var pixels = [Pixel.bare(:air); pixel_count]
  for at, part in portrait.parts { pixels[at] = :bare(part) }
  pixels
}

pub fn Picture.of(haircut: Haircut, day: Day) -> Picture {
  claim never panics
  claim terminates
  claim result.streak == haircut.hair.streak
  claim every lock: Lock {
    suits(result.pose_of(lock), haircut.hair, lock, haircut.length_on(day, lock))
  }

  var picture = Picture {
    pixels: bare_pixels(),
    streak: haircut.hair.streak,
    poses: [:standing; lock_count],
  }

  for lock in outermost_first {
    length = haircut.length_on(day, lock)
    pose = choose_pose(length, haircut.hair.is_awkward(lock, length), picture.lies_on_root(lock))
    picture.poses[Int(lock)] = pose
    for at, is_covered in strokes.covered_by(lock, length, pose) {
      if is_covered and picture.is_in_front(pose, picture.pixels[at]) {
        picture.pixels[at] = :hair(lock)
      }
    }
  }

  picture
}

pub fn Picture.pose_of(self, lock: Lock) -> Pose { @poses[Int(lock)] }

// Returns whether a lock in this pose shows in front of what's been drawn so far. A lock that
// counts as sticking up is never buried under one that lies down.
fn Picture.is_in_front(self, pose: Pose, drawn: Pixel) -> Bool {
  :hair(other) = drawn else return true
  match pose {
    :sprung => true
    :standing => @pose_of(other) is :falling | :held_down
    :falling | :held_down => false
  }
}

fn Picture.lies_on_root(self, lock: Lock) -> Bool {
  @pixels[strokes.root_position(lock)] is :hair(other) and @pose_of(other) is :falling
}

pub fn Picture.shows(self, lock: Lock) -> Bool { @pixels.has(:hair(lock)) }
