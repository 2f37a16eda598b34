import random
import ./frames { characters_in }
import ./hair { Day, Hair, Haircut }
import ./samples { even_hair, light_on, picture_of, picture_of_one, random_hair, random_pictures }
import ./sight { Sight }

test "the eye, the ear and the streak are drawn until hair hides them" {
  (sign, lock) = each(("o", Lock.fringe), ("@", Lock.above_ear), ("▒", Lock.crown))
  expect draw(picture_of([])).text().contains(sign)
  expect not draw(picture_of([(lock, 150)])).text().contains(sign)
}

fn expect_judged_as_drawn(picture: Picture) {
  Sight.of_characters(draw(picture)).expect_to_agree_with(picture)
}

test "every request is judged as the characters look" (seed: Int) {
  set_time_limit(120s)
  for picture in random_pictures(seed, 10) { expect_judged_as_drawn(picture) }
}

test "each lock is judged as the characters look, at every length that it can have" {
  set_time_limit(120s)
  lock = each(Lock.all)
  streak = each(none, some(lock))
  for length in 10..=328 { expect_judged_as_drawn(picture_of_one(lock, length, streak)) }
}

test "the tip of a streak is drawn, even if it shares its cells with the ear" {
  var hair = Hair { ..even_hair(45), streak: :above_ear }
  for length in 50..=130 {
    hair.lengths[Int(Lock.top)] = length
    expect_judged_as_drawn(Picture.of(Haircut.uncut(hair), 0))
  }
}

test "an eye and an ear go by halves" {
  expect draw(picture_of([(:fringe, 85)])).text().contains("uu")
  expect draw(picture_of([(:above_ear, 70)])).text().contains("a")
}

test "away from the signs, the blocks have the hair's exact outline" (seed: Int) {
  picture = random_pictures(seed, 1)[0]
  lines = characters_in(draw(picture))
  for at, pixel in picture.pixels {
    (column, row) = (at % portrait.width, at / portrait.width)
    drawn = lines[row / 2][column]
    if "~ou@a=#▒↑".contains("{drawn}") { continue }
    expect (pixel is :hair(_)) == (drawn == '█' or drawn == if row % 2 == 0 { '▀' } else { '▄' })
  }
}

test "hair that's only beside something that's judged leaves its sign alone" {
  feature = each(Feature.brow, Feature.eye, Feature.ear, Feature.collar, Feature.clothes)
  bare = Half { feature, has_hair: false }
  beside = Half { feature: each(Feature.air, Feature.skin, Feature.scalp), has_hair: true }
  expect cell_of(bare, beside) == :whole(feature) and cell_of(beside, bare) == :whole(feature)
}

test "the light covers a sign, unless that's being judged" {
  (lock, length, sign, its_topic) = each(
    (Lock.fringe, 85, "u", Topic.front),
    (:above_ear, 70, "a", :ear),
    (:above_ear, 168, "=", :back),
    (:top, 30, "↑", :outline),
    (:back, 60, "▒", :streak),
  )
  topic = each(Topic.all)
  picture = picture_of_one(lock, length, streak: :back)
  unlit = draw(picture).text().count(sign)
  lit = draw(picture, light_on(picture, lock, length, [topic])).text().count(sign)
  if topic == its_topic {
    expect lit == if topic == :streak { 1 } else { unlit }
  } else {
    expect lit < unlit
  }
}

test "a lit lock is judged as the characters look, at every length that it can have" {
  set_time_limit(120s)
  lock = each(Lock.all)
  for length in 10..=328 {
    picture = picture_of_one(lock, length, streak: lock)
    head = draw(picture, light_on(picture, lock, length, copy Topic.all))
    Sight.of_characters(head).expect_to_agree_with(picture)
    expect head.text().contains("/")
  }
}

// What a bare head's sign stands for, and the requests that are judged by it.
table meaning(sign: Char) -> (List<Part>, Topic)? {
  '~'  => ([:brow], :front)
  'o'  => ([:eye_white, :pupil], :front)
  '@'  => ([:ear, :inner_ear], :ear)
  '='  => ([:collar], :back)
  '#'  => ([:clothes], :back)
  else => none
}

// Cells are listed row by row.
fn signs_in(head: Frame) -> List<Char> { characters_in(head).flat_map(row => row) }

// Checks each spot where a bare head has a sign.
fn expect_fair_light(hair: Hair, day: Day, lock: Lock, judged: List<Topic>) {
  haircut = Haircut.uncut(hair)
  picture = Picture.of(haircut, day)
  light = light_on(picture, lock, haircut.length_on(day, lock), judged)
  (unlit, lit) = (signs_in(draw(picture)), signs_in(draw(picture, light)))
  for at, sign in bare_signs {
    (parts, topic) = meaning(sign) else continue
    upper = portrait.position(at % columns, at / columns * 2)
    touched = [upper, upper + portrait.width].filter(pixel => light.stencil[pixel])
    is_lit = if judged.has(topic) {
      unlit[at] is '█' | '▀' | '▄' | '▒' and touched.any(pixel => parts.has(portrait.parts[pixel]))
    } else {
      not touched.is_empty()
    }

    is_last_speck = judged.has(:streak)
      and unlit[at] == '▒'
      and lit[at] == '▒'
      and lit.count(drawn => drawn == '▒') == 1
    expect lit[at] == if is_lit and not is_last_speck { '/' } else { unlit[at] }
  }
}

const bare_signs: List<Char> = signs_in(draw(picture_of([])))

test "a lock is only lit on what's judged if it touches that itself" (seed: Int) {
  set_time_limit(120s)
  var rng = random.new(seed)
  for _ in 0..5 {
    (hair, day) = (random_hair(edit rng), rng.between(1, 42))
    judged = Topic.all.filter(_ => rng.below(3) > 0)
    for lock in Lock.all { expect_fair_light(hair, day, lock, judged) }
  }
}

test "a falling lock is only lit on what it touches, at every length, under the longest hair" {
  set_time_limit(120s)
  lock = each(Lock.all)
  var hair = Hair { ..even_hair(160), growth: [4; 9] }
  for length in 50..=320 {
    growth = max((length - 160).ceil_div(40), 1)
    (hair.lengths[Int(lock)], hair.growth[Int(lock)]) = (length - 40 * growth, growth)
    expect_fair_light(hair, 40, lock, copy Topic.all)
  }
}
