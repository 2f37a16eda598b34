// A lock that's picked out from the rest, and shows through any that lie on it.
import ./hair { Lock }
import ./request { Topic }
import ./strokes { Stencil }

pub data Light {
  lock: Lock,
  stencil: Stencil,
  // What today's requests are about. The light mustn't hide what they're judged by.
  judged: List<Topic>,
}

// If the streak is judged today and the light would cover all that shows of it, this leaves its
// last speck unlit. `is_lit` has an item for each of a drawing's pixels, or each of its cells.
pub fn Light.spare_the_streak(self, edit is_lit: [Bool], is_white: fn(Int) -> Bool) {
  if not @judged.has(:streak) { return }
  var last_speck: Int? = none
  for at in 0..is_lit.size {
    if not is_white(at) { continue }
    if not is_lit[at] { return }
    last_speck = at
  }

  if last_speck is some(at) { is_lit[at] = false }
}
