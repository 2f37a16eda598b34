// A lock that's picked out from the rest, and shows through any that lie on it.
import ./hair { Lock }
import ./request { Topic }
import ./strokes { Stencil }

pub data Light {
  lock: Lock,
  stencil: Stencil,
  // What today's requests are about. The light mustn't hide what they're judged by.
  judged: List<Topic>,
}
