// What a customer can ask for. A request is judged from a picture and from nothing else.
import ./hair { Lock }
import ./picture { Picture }
import ./portrait { Part }

// An occasion has at most one request about each of these.
pub type Topic = front | ear | back | outline | cowlick | streak

// `wording` finishes the sentence "I asked for".
pub table Request | topic: Topic | wording: Str {
  brow_clear      | :front       | "Hair clear of the eyebrow"
  brow_grazed     | :front       | "Hair on the eyebrow, not the eye"
  eye_clear       | :front       | "Hair out of the eye"
  eye_hidden      | :front       | "The eye completely hidden"
  ear_clear       | :ear         | "The whole ear showing"
  ear_peeking     | :ear         | "The ear just partly covered"
  ear_hidden      | :ear         | "The ear completely hidden"
  off_collar      | :back        | "Hair off the collar"
  on_collar       | :back        | "Hair on the collar but no lower"
  past_collar     | :back        | "Hair down past the collar"
  smooth          | :outline     | "Nothing sticking up"
  one_tuft        | :outline     | "Exactly one lock sticking up"
  spiky           | :outline     | "Four or more locks sticking up"
  cowlick_down    | :cowlick     | "No cowlick springing up"
  cowlick_up      | :cowlick     | "The cowlick in full curl"
  streak_hidden   | :streak      | "The white streak out of sight"
  streak_showing  | :streak      | "The white streak in sight"
}

const eye: List<Part> = [:eye_white, :pupil]
const ear: List<Part> = [:ear, :inner_ear]

type Cover = clear | partial | hidden

// Says how much of these parts of the portrait is behind hair.
fn cover(picture: Picture, parts: [Part]) -> Cover {
  showing = picture.pixels.count(pixel => pixel is :bare(part) and parts.has(part))
  if showing == 0 { return :hidden }
  if showing == portrait.parts.count(part => parts.has(part)) { :clear } else { :partial }
}

fn is_clear(picture: Picture, parts: [Part]) -> Bool { cover(picture, parts) is :clear }

fn sticking_up(picture: Picture) -> Int {
  Lock.all.count(lock => picture.pose_of(lock).sticks_up() and picture.shows(lock))
}

fn shows_cowlick(picture: Picture) -> Bool {
  Lock.all.any(lock => picture.pose_of(lock) is :sprung and picture.shows(lock))
}

fn shows_streak(picture: Picture) -> Bool { picture.streak is some(lock) and picture.shows(lock) }

pub fn Request.is_met_by(self, picture: Picture) -> Bool {
  match self {
    :brow_clear => is_clear(picture, [:brow])
    :brow_grazed => not is_clear(picture, [:brow]) and is_clear(picture, eye)
    :eye_clear => is_clear(picture, eye)
    :eye_hidden => cover(picture, eye) is :hidden
    :ear_clear => is_clear(picture, ear)
    :ear_peeking => cover(picture, ear) is :partial
    :ear_hidden => cover(picture, ear) is :hidden
    :off_collar => is_clear(picture, [:collar])
    :on_collar => not is_clear(picture, [:collar]) and is_clear(picture, [:clothes])
    :past_collar => not is_clear(picture, [:clothes])
    :smooth => sticking_up(picture) == 0
    :one_tuft => sticking_up(picture) == 1
    :spiky => sticking_up(picture) >= 4
    :cowlick_down => not shows_cowlick(picture)
    :cowlick_up => shows_cowlick(picture)
    :streak_hidden => not shows_streak(picture)
    :streak_showing => shows_streak(picture)
  }
}
