import extra/tui { Color }
import ./hair { Day, Hair, Haircut }
import ./looks
import ./samples { colors_in }

test "every pixel is painted in its own place" (hair: Hair, day: Day) {
  sample = looks.palette(0, 1, true, none)
  picture = Picture.of(Haircut.uncut(hair), day)
  expected = picture.pixels.map(pixel => Color.numbered(sample.of_pixel(pixel, hair.streak)))
  expect colors_in(draw(picture, sample)) == expected
}
