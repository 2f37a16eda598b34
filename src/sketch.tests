import ./hair { Lock }
import ./samples { picture_of }

test "the eye, the ear and the streak are drawn until hair hides them" {
  (sign, lock) = each(("o", Lock.fringe), ("@", Lock.above_ear), ("▒", Lock.crown))
  expect draw(picture_of([])).text().contains(sign)
  expect not draw(picture_of([(lock, 150)])).text().contains(sign)
}
