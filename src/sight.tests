// A second judge, written from the requests' wording. It goes by the drawing of a head, and not
// by the picture or the table of locks.
import extra/tui { Color, Frame }
import ./frames { characters_in, colors_in, pink }
import ./hair { Lock }
import ./paint { Palette }
import ./picture { Picture }
import ./portrait { Column, Part, Row }
import ./request { Request }
import ./strokes

type Cover = clear | partial | hidden

fn cover(showing: Int, whole: Int) -> Cover {
  if showing == whole { :clear } else if showing == 0 { :hidden } else { :partial }
}

// What someone looking at the head can tell.
pub type Sight {
  pub upright: List<Lock>,
  pub curled: List<Lock>,
  has_white: Bool,
  brow: Cover,
  eye: Cover,
  ear: Cover,
  collar: Cover,
  clothes: Cover,
}

type Spot = (Column, Row)

// A tuft reaches the first spot, which is out from the head. It leaves the second bare, which is
// beside its root, where hair that lies down would be.
table tuft_spots(lock: Lock) -> (Spot, Spot) {
  :fringe     => ((26, 9), (25, 12))
  :forelock   => ((22, 6), (20, 10))
  :top        => ((17, 6), (16, 10))
  :crown      => ((12, 7), (13, 11))
  :back       => ((6, 14), (8, 18))
  :nape       => ((9, 23), (11, 24))
  :behind_ear => ((12, 13), (13, 16))
  :above_ear  => ((18, 11), (16, 12))
  :temple     => ((23, 10), (22, 14))
}

// Nothing but the lock's curl comes this high. Customers have no cowlicks elsewhere.
table curl_spot(lock: Lock) -> Spot? {
  :forelock => (19, 1)
  :top      => (15, 1)
  :crown    => (11, 2)
  else      => none
}

type Painting { colors: List<Color>, columns: Int, palette: Palette, streak: Lock?, lit: Lock? }

fn Painting.color_at(self, spot: Spot) -> Color { @colors[spot.1 * @columns + spot.0] }

fn Painting.is_bare(self, spot: Spot) -> Bool {
  part = portrait.parts[portrait.position(spot.0, spot.1)]
  @color_at(spot) == :numbered(@palette.of_part(part))
}

fn Painting.has_lock_at(self, lock: Lock, spot: Spot) -> Bool {
  @color_at(spot) == :numbered(@palette.of_pixel(:hair(lock), @streak))
    or (lock == @lit and @color_at(spot) == :numbered(pink))
}

fn Painting.has_tuft(self, lock: Lock) -> Bool {
  (tip, beside) = tuft_spots(lock)
  @has_lock_at(lock, tip) and @is_bare(beside)
}

fn Painting.cover_of(self, parts: [Part]) -> Cover {
  var showing = 0, whole = 0
  for at, part in portrait.parts {
    if not parts.has(part) { continue }
    whole += 1
    if @is_bare((at % portrait.width, at / portrait.width)) { showing += 1 }
  }

  cover(showing, whole)
}

// Reads a painted head that begins on the frame's row `top`. Any pink hair is the lock `lit`.
pub fn Sight.of_colors(
  frame: Frame,
  palette: Palette,
  streak: Lock?,
  top: Int = 0,
  lit: Lock? = none,
) -> Sight {
  colors = colors_in(frame)
  painting = Painting {
    colors: copy colors[2 * top * frame.columns..],
    columns: frame.columns,
    palette,
    streak,
    lit,
  }

  curled =
    Lock.all.filter(lock => curl_spot(lock) is some(spot) and painting.has_lock_at(lock, spot))
  Sight {
    upright: Lock.all.filter(lock => curled.has(lock) or painting.has_tuft(lock)),
    curled,
    has_white: colors.has(:numbered(255)),
    brow: painting.cover_of([:brow]),
    eye: painting.cover_of([:eye_white, :pupil]),
    ear: painting.cover_of([:ear, :inner_ear]),
    collar: painting.cover_of([:collar]),
    clothes: painting.cover_of([:clothes]),
  }
}

// Reads a head in characters that begins on the frame's row `top`, by comparing the number of each
// sign with a bare head's.
pub fn Sight.of_characters(frame: Frame, top: Int = 0) -> Sight {
  rows = characters_in(frame)[top..top + paint.rows].map(row => copy row[..paint.columns])
  head = rows.flat_map(row => row.map(sign => "{sign}")).join("")
  Sight {
    upright: Lock.all.filter(lock => sign_at(rows, strokes.root(lock)) == '↑'),
    curled: Lock.all.filter(lock => curl_spot(lock) is some(spot) and is_filled(rows, spot)),
    has_white: head.contains("▒"),
    brow: cover(head.count("~"), 3),
    eye: cover(2 * head.count("o") + head.count("u"), 2 * 2),
    ear: cover(2 * head.count("@") + head.count("a"), 2 * 11),
    collar: cover(head.count("="), 17),
    clothes: cover(head.count("#"), 72),
  }
}

fn sign_at(rows: [List<Char>], spot: Spot) -> Char { rows[spot.1 / 2][spot.0] }

fn is_filled(rows: [List<Char>], spot: Spot) -> Bool {
  sign = sign_at(rows, spot)
  sign is '█' | '▒' | '/' or sign == if spot.1 % 2 == 0 { '▀' } else { '▄' }
}

pub fn Sight.meets(self, request: Request) -> Bool {
  match request {
    :brow_clear => @brow is :clear
    :brow_grazed => @brow is not :clear and @eye is :clear
    :eye_clear => @eye is :clear
    :eye_hidden => @eye is :hidden
    :ear_clear => @ear is :clear
    :ear_peeking => @ear is :partial
    :ear_hidden => @ear is :hidden
    :off_collar => @collar is :clear and @clothes is :clear
    :on_collar => @collar is not :clear and @clothes is :clear
    :past_collar => @clothes is not :clear
    :smooth => @upright.size == 0
    :one_tuft => @upright.size == 1
    :spiky => @upright.size >= 4
    :cowlick_down => @curled.is_empty()
    :cowlick_up => not @curled.is_empty()
    :streak_hidden => not @has_white
    :streak_showing => @has_white
  }
}

pub fn Sight.expect_to_agree_with(self, picture: Picture) {
  expect Request.all.filter(request => @meets(request))
    == Request.all.filter(request => request.is_met_by(picture))
  expect @upright == Lock.all.filter(lock => picture.pose_of(lock) is :standing | :sprung)
}
