import ./frames { pink }
import ./hair { Lock }
import ./portrait { Part }
import ./samples { stands_out }

expect name(Int.min_value(), 1) != name(Int.min_value(), 2)

test "no lock is the color of anything that it could cover" {
  colors = palette(
    0,
    each(0..heads.size),
    each(true, false),
    each([none] + Occasion.all.map(occasion => some(occasion))),
  )
  for lock in Lock.all {
    for part in Part.all {
      expect colors.of_pixel(:hair(lock), none) != colors.of_part(part)
      expect colors.of_pixel(:hair(lock), lock) != colors.of_part(part)
    }
  }
}

test "a single pixel of hair stands out against anything that a request is about" {
  judged = [Part.air, :brow, :eye_white, :pupil, :ear, :inner_ear, :collar, :clothes]
  var lost = Set<Text>()
  for head in 0..heads.size {
    for occasion in Occasion.all {
      colors = palette(0, head, false, occasion)
      white = colors.of_pixel(:hair(:fringe), streak: :fringe)
      for shade in Lock.all.map(lock => colors.of_pixel(:hair(lock), none)) + [white, pink] {
        for part in judged {
          behind = colors.of_part(part)
          if not stands_out(shade, against: behind) { lost.add("{shade} on {part} {behind}") }
        }
      }
    }
  }

  expect lost.keys() == []
}
