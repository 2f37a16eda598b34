// The occasions that customers have coming, and what they ask for at each.
import ./hair { Day, Haircut }
import ./picture { Picture }
import ./request { Request }

// `look` finishes the sentence "I want to look".
pub table Occasion | title: Str       | look: Str {
  interview        | "Interview"      | "tidy"
  wedding          | "Wedding"        | "splendid"
  passport         | "Passport photo" | "respectable"
  gig              | "Punk gig"       | "fierce"
  date             | "First date"     | "charming"
  party            | "Costume party"  | "ridiculous"
  poetry           | "Poetry night"   | "mysterious"
  lunch            | "Gran's lunch"   | "angelic"
  ski_trip         | "Ski trip"       | "snug"
  cup_final        | "Cup final"      | "speedy"
}

// The requests that would make sense for this occasion.
pub fn Occasion.tastes(self) -> List<Request> {
  match self {
    :interview => [:brow_clear, :eye_clear, :ear_clear, :off_collar, :smooth, :streak_hidden]
    :wedding => [:brow_grazed, :ear_peeking, :ear_hidden, :on_collar, :smooth, :streak_hidden]
    :passport => [:brow_clear, :eye_clear, :ear_clear, :cowlick_down, :streak_showing]
    :gig => [:spiky, :eye_hidden, :ear_clear, :past_collar, :streak_showing]
    :date => [:brow_grazed, :ear_peeking, :on_collar, :one_tuft, :streak_hidden]
    :party => [:cowlick_up, :eye_hidden, :ear_peeking, :spiky, :one_tuft]
    :poetry => [:eye_hidden, :ear_hidden, :past_collar, :smooth, :streak_showing]
    :lunch => [:brow_grazed, :eye_clear, :ear_peeking, :off_collar, :cowlick_down]
    :ski_trip => [:eye_clear, :ear_hidden, :on_collar, :past_collar, :smooth]
    :cup_final => [:brow_clear, :ear_clear, :off_collar, :one_tuft, :spiky]
  }
}

pub data Booking { occasion: Occasion, day: Day, requests: List<Request> }

pub fn Booking.is_met_by(self, haircut: Haircut) -> Bool {
  claim never panics
  claim terminates
  claim result == every request in @requests { request.is_met_by(Picture.of(haircut, @day)) }

  picture = Picture.of(haircut, @day)
  @requests.all(request => request.is_met_by(picture))
}

pub fn all_met(bookings: [Booking], haircut: Haircut) -> Bool {
  claim never panics
  claim terminates
  claim result == every booking in bookings { booking.is_met_by(haircut) }

  bookings.all(booking => booking.is_met_by(haircut))
}
