// A plain model of the keys, which shares no code with the game.
import ./hair { Lock }
import ./typing { down, escape, left, right, up }

pub type Press =
  | pick(Lock)
  | arrow_up
  | arrow_down
  | put_out
  | snip
  | take_back
  | hint
  | forward
  | back
  | rewind

pub type Presses = List<(Press, u8)> where it.size <= 20

pub const arrival_lengths: List<Int> = [160, 100, 140, 140, 90, 150, 160, 130, 140]
pub const daily_growth: List<Int> = [3, 4, 2, 1, 1, 4, 4, 1, 2]

// The first game, as README.md describes its keys.
pub data Model { lengths: List<Int>, selected: Int = 0, day: Int = 0, is_lit: Bool = false }

pub fn Model.press(edit self, press: Press) {
  match press {
    :pick(lock) => @selected = Int(lock)
    :arrow_up => @selected = (@selected + 8) % 9
    :arrow_down => @selected = (@selected + 1) % 9
    :snip if @day == 0 => @lengths[@selected] = max(@lengths[@selected] - 10, 10)
    :take_back if @day == 0 =>
      @lengths[@selected] = min(@lengths[@selected] + 10, arrival_lengths[@selected])
    :forward => @day = min(@day + 1, 30)
    :back => @day = max(@day - 1, 0)
    :rewind => @day = 0
    :put_out => @is_lit = false
    :snip | :take_back | :hint => {}
  }

  if press is :pick(_) | :arrow_up | :arrow_down { @is_lit = true }
  if @day == 0 { @is_lit = false }
}

pub fn key_for(press: Press) -> Text {
  match press {
    :pick(lock) => "{Int(lock) + 1}"
    :arrow_up => up
    :arrow_down => down
    :put_out => escape
    :snip => " "
    :take_back => "u"
    :hint => "h"
    :forward => right
    :back => left
    :rewind => "r"
  }
}
