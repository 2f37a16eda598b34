import extra/tui { Color }
import ./hair { Day, Hair, Haircut }
import ./looks

// Reads a frame back into colors, row by row.
fn colors_in(frame: Frame) -> List<Color> {
  var colors = List<Color>()
  for runs in frame.runs() {
    styles = runs.flat_map(run => List.filled(run.text.char_count(), run.style))
    colors.append(styles.map(style => style.color))
    colors.append(styles.map(style => style.background))
  }

  colors
}

test "every pixel is painted in its own place" (hair: Hair, day: Day) {
  sample = looks.palette(0, 1, true, none)
  picture = Picture.of(Haircut.uncut(hair), day)
  expected = picture.pixels.map(pixel => Color.numbered(sample.of_pixel(pixel, hair.streak)))
  expect colors_in(draw(picture, sample)) == expected
}
