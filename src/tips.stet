// What a customer pays.
import ./hair { lock_count }

pub const full_tip = 20
pub const least_tip = 1
pub const hint_price = 2
pub const try_price = 1

pub type Tip = Int where least_tip <= it <= full_tip
pub type Hints = Int where 0 <= it <= lock_count

// How many of a customer's locks were hinted, and how many different haircuts left the chair.
pub data Tally { hints: Hints, tries: Size }

pub fn Tally.tip(self) -> Tip {
  claim result == max(20 - 2 * @hints - if @tries > 1 { @tries - 1 } else { 0 }, 1)

  max(full_tip - hint_price * @hints - try_price * max(@tries - 1, 0), least_tip)
}
