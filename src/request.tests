import ./hair { Day, Hair, Haircut }
import ./samples { even_hair, picture_of, picture_of_one }

fn met(topic: Topic, picture: Picture) -> List<Request> {
  Request.all.filter(request => request.topic == topic and request.is_met_by(picture))
}

test "a fringe reaches the eyebrow and then the eye" {
  expect met(:front, picture_of([(:fringe, 50)])) == [:brow_clear, :eye_clear]
  expect met(:front, picture_of([(:fringe, 70)])) == [:brow_grazed, :eye_clear]
  expect met(:front, picture_of([(:fringe, 85)])) == []
  expect met(:front, picture_of([(:fringe, 120)])) == [:eye_hidden]
}

test "the ear can be covered by the lock above it, or from the top of the head" {
  expect met(:ear, picture_of([(:above_ear, 40)])) == [:ear_clear]
  expect met(:ear, picture_of([(:above_ear, 70)])) == [:ear_peeking]
  expect met(:ear, picture_of([(:above_ear, 130)])) == [:ear_hidden]
  expect met(:ear, picture_of([(:top, 160)], day: 10)) == [:ear_hidden]
}

test "the nape reaches the collar and then passes it" {
  expect met(:back, picture_of([(:nape, 60)])) == [:off_collar]
  expect met(:back, picture_of([(:nape, 80)])) == [:on_collar]
  expect met(:back, picture_of([(:nape, 110)])) == [:past_collar]
}

test "a fringe that ends beside the collar hasn't passed it" {
  var hair = Hair { ..even_hair(10), growth: [1; 9] }
  hair.lengths[Int(Lock.fringe)] = 160
  hair.growth[Int(Lock.fringe)] = 2
  expect met(:back, Picture.of(Haircut.uncut(hair), 37)) == [:on_collar]
}

// This goes by where the collar is, and not by what's behind the hair.
fn hangs_below_the_collar(picture: Picture) -> Bool {
  for at, part in portrait.parts {
    below = at + portrait.width
    is_lower_edge = part is :collar and portrait.parts[below] is not :collar
    if is_lower_edge and picture.pixels[below] is :hair(_) { return true }
  }

  false
}

test "a lock of any length is past the collar just when it hangs below the collar's edge" {
  lock = each(Lock.all)
  whole_collar = portrait.parts.count(part => part is :collar)
  for length in 10..=328 {
    picture = picture_of_one(lock, length)
    expected = if hangs_below_the_collar(picture) {
      Request.past_collar
    } else if picture.pixels.count(pixel => pixel is :bare(:collar)) < whole_collar {
      Request.on_collar
    } else {
      Request.off_collar
    }

    expect met(:back, picture) == [expected]
  }
}

test "standing locks and a sprung cowlick stick up" {
  expect met(:outline, picture_of([])) == [:spiky]
  expect met(:outline, Picture.of(Haircut.uncut(even_hair(60)), 0)) == [:smooth]
  expect met(:outline, Picture.of(Haircut.uncut(even_hair(70)), 0)) == [:one_tuft]
}

test "the cowlick grows into its curl and out again" {
  expect met(:cowlick, picture_of([(:crown, 60)], day: each(4, 10))) == [:cowlick_down]
  expect met(:cowlick, picture_of([(:crown, 60)], day: each(5, 9))) == [:cowlick_up]
}

test "a streak is hidden only while a longer lock lies over all of it" {
  expect met(:streak, picture_of([])) == [:streak_showing]
  expect met(:streak, picture_of([(:crown, 140)])) == [:streak_hidden]
  expect met(:streak, picture_of([(:crown, 140), (:back, 100)])) == [:streak_showing]
}

test "requests that contradict each other are never both met" (hair: Hair, day: Day) {
  picture = Picture.of(Haircut.uncut(hair), day)
  for topic in [Topic.ear, Topic.back, Topic.cowlick, Topic.streak] {
    expect met(topic, picture).size == 1
  }

  expect met(:outline, picture).size <= 1
  if Request.brow_clear.is_met_by(picture) { expect Request.eye_clear.is_met_by(picture) }
}
