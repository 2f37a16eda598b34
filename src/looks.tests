import ./hair { Lock }
import ./portrait { Part }

expect name(Int.min_value(), 1) != name(Int.min_value(), 2)

test "no lock is the color of anything that it could cover" {
  colors = palette(
    0,
    each(0..heads.size),
    each(true, false),
    each([none] + Occasion.all.map(occasion => some(occasion))),
  )
  for lock in Lock.all {
    for part in Part.all {
      expect colors.of_pixel(:hair(lock), none) != colors.of_part(part)
      expect colors.of_pixel(:hair(lock), lock) != colors.of_part(part)
    }
  }
}
