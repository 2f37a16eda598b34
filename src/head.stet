// The customer's head, with the light and the locks' numbers on it.
part of view

import ./light { Light }
import ./portrait
import ./sketch

// The light is on the selected lock: always in the chair, and out of it only once it's been lit.
fn light_for(app: App, picture: Picture) -> Light? {
  claim (result is none) == (app.day > 0 and not app.is_lit)

  // The light is never anywhere that today's picture has no hair.
  claim if result is some(light) and picture == Picture.of(app.haircut, app.day) {
    every at in 0..portrait.pixel_count {
      if light.stencil[at] { picture.pixels[at] is :hair(_) }
    }
  }

  if not app.is_in_chair() and not app.is_lit { return none }
  lock = app.selected
  Light {
    lock,
    stencil: strokes.covered_by(lock, app.haircut.length_on(app.day, lock), picture.pose_of(lock)),
    judged: app.todays_booking()?.requests.map(request => request.topic) else [],
  }
}

fn draw_head(app: App, picture: Picture, has_colors: Bool) -> Frame {
  palette = looks.palette(app.seed, app.number, app.is_in_chair(), app.todays_booking()?.occasion)
  light = light_for(app, picture)
  var frame = if has_colors {
    paint.draw(picture, palette, light)
  } else {
    sketch.draw(picture, light)
  }

  if not app.is_in_chair() { return frame }

  for lock in Lock.all {
    (column, row) = strokes.root(lock)
    paint.label(edit frame, column, row, "{number_of(lock)}", palette)
  }

  frame
}
