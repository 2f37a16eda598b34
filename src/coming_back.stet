// Proves that a shift's own save is never refused, and gains and loses the player nothing. The
// program never calls this module.
import json
import ./app { one_game_per_save }
import ./customer { Customer }
import ./shift { SavedShift, Shift }

pub fn come_back_to(shift: Shift) -> Shift {
  // `App.new` and `App.resume` both claim this, and no move changes it.
  proved require if shift.app is some(app) { app.customer == Customer.new(app.seed, app.number) }
  claim succeeds
    and result.seed == shift.seed
    and result.paid == shift.paid
    and result.earlier_best == shift.earlier_best
  claim succeeds
    and if shift.app is some(left) {
      result.app is some(app) and app == left.at_rest()
    } else {
      result.app is none
    }

  saved = json.decode_saved<SavedShift>(json.encode(shift.saved()))
  resumed = Shift.resume(saved)
  proof if saved.game is some(game) and shift.app is some(left) and resumed.app is some(found) {
    one_game_per_save(game, left, found)
  }

  resumed
}
