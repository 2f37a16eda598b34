import extra/tui { Color }
import ./frames { colors_in, pink }
import ./hair { Day, Hair, Haircut, Lock }
import ./looks
import ./samples { even_hair, light_on, picture_of, picture_of_one, random_pictures, stands_out }
import ./sight { Sight }
import ./request

test "every pixel is painted in its own place" (hair: Hair, day: Day) {
  sample = looks.palette(0, 1, true, none)
  picture = Picture.of(Haircut.uncut(hair), day)
  expected = picture.pixels.map(pixel => Color.numbered(sample.of_pixel(pixel, hair.streak)))
  expect colors_in(draw(picture, sample)) == expected
}

fn expect_judged_as_painted(picture: Picture, palette: Palette) {
  Sight.of_colors(draw(picture, palette), palette, picture.streak).expect_to_agree_with(picture)
}

test "every request is judged as the painting looks" (seed: Int) {
  set_time_limit(120s)
  for picture in random_pictures(seed, 10) {
    expect_judged_as_painted(picture, looks.palette(seed, 1, false, none))
  }
}

test "a tuft can be told from the tip of a lock that's about to hold it down" {
  (short, long, length) =
    each((Lock.fringe, Lock.forelock, 25), (Lock.nape, Lock.back, 65), (Lock.nape, Lock.crown, 145))
  var hair = even_hair(10)
  hair.growth = [1; 9]
  hair.growth[Int(long)] = 4
  for extra in 0..=15 {
    hair.lengths[Int(long)] = length + extra
    expect_judged_as_painted(Picture.of(Haircut.uncut(hair), 4), looks.palette(0, 1, false, none))
  }
}

test "the last sliver of an eye can be seen under a white fringe" {
  picture = picture_of_one(:fringe, 92, streak: :fringe)
  (sliver, above) = (position(26, 19), position(26, 18))
  expect picture.pixels[sliver] == :bare(:eye_white) and picture.pixels[above] == :hair(:fringe)

  colors = colors_in(draw(picture, looks.palette(17, 5, false, none)))
  expect (colors[sliver], colors[above]) is (:numbered(eye), :numbered(fringe))
    and stands_out(eye, against: fringe)
}

test "a lit streak keeps one white pixel, but only if it's in sight and being judged" {
  (crown, topic, whites) = each((10, request.Topic.streak, 1), (10, :back, 0), (160, :streak, 0))
  picture = picture_of([(:back, 60), (:crown, crown)])
  light = light_on(picture, :back, 60, [topic])
  colors = colors_in(draw(picture, looks.palette(0, 1, false, none), light))
  expect colors.count(color => color == :numbered(silver)) == whites
  expect colors.count(color => color == :numbered(pink))
    == light.stencil.count(is_lit => is_lit) - whites
}

test "a tuft stays in front of the light, but only if tufts are being judged" {
  topic = each(request.Topic.all)
  picture = picture_of([(:forelock, 100), (:temple, 40)])
  light = light_on(picture, :forelock, 100, [topic])
  colors = colors_in(draw(picture, looks.palette(0, 1, false, none), light))
  is_covered = any at in 0..colors.size {
    picture.pixels[at] == :hair(:temple) and colors[at] == :numbered(pink)
  }

  expect is_covered == (topic != :outline)
}
