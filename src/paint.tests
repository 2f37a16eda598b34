import extra/tui { Color }
import ./hair { Day, Hair, Haircut, Lock }
import ./looks
import ./samples { colors_in, even_hair, picture_of_one, random_pictures, stands_out }
import ./sight { Sight }

test "every pixel is painted in its own place" (hair: Hair, day: Day) {
  sample = looks.palette(0, 1, true, none)
  picture = Picture.of(Haircut.uncut(hair), day)
  expected = picture.pixels.map(pixel => Color.numbered(sample.of_pixel(pixel, hair.streak)))
  expect colors_in(draw(picture, sample)) == expected
}

fn expect_judged_as_painted(picture: Picture, palette: Palette) {
  Sight.of_colors(draw(picture, palette), palette, picture.streak).expect_to_agree_with(picture)
}

test "every request is judged as the painting looks" (seed: Int) {
  set_time_limit(120s)
  for picture in random_pictures(seed, 10) {
    expect_judged_as_painted(picture, looks.palette(seed, 1, false, none))
  }
}

test "a tuft can be told from the tip of a lock that's about to hold it down" {
  (short, long, length) =
    each((Lock.fringe, Lock.forelock, 25), (Lock.nape, Lock.back, 65), (Lock.nape, Lock.crown, 145))
  var hair = even_hair(10)
  hair.growth = [1; 9]
  hair.growth[Int(long)] = 4
  for extra in 0..=15 {
    hair.lengths[Int(long)] = length + extra
    expect_judged_as_painted(Picture.of(Haircut.uncut(hair), 4), looks.palette(0, 1, false, none))
  }
}

test "the last sliver of an eye can be seen under a white fringe" {
  picture = picture_of_one(:fringe, 92, streak: :fringe)
  (sliver, above) = (position(26, 19), position(26, 18))
  expect picture.pixels[sliver] == :bare(:eye_white) and picture.pixels[above] == :hair(:fringe)

  colors = colors_in(draw(picture, looks.palette(17, 5, false, none)))
  expect (colors[sliver], colors[above]) is (:numbered(eye), :numbered(fringe))
    and stands_out(eye, against: fringe)
}
