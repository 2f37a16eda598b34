// Heads of hair that several modules' tests share.
import ./hair { ChairLength, Day, Hair, Haircut, Lock }
import ./picture { Picture }

pub fn even_hair(length: ChairLength) -> Hair {
  Hair { lengths: [length; 9], growth: [2; 9], cowlick: :crown, awkward_length: 70, streak: :back }
}

// Every lock is as short as it can be, but for those that are listed.
pub fn picture_of(lengths: [(Lock, ChairLength)], day: Day = 0) -> Picture {
  var hair = even_hair(10)
  for (lock, length) in lengths { hair.lengths[Int(lock)] = length }
  Picture.of(Haircut.uncut(hair), day)
}
