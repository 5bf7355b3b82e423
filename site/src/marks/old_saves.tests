import json
import ../geometry { Point, distance, point }
import ../testing/doodles { medium, thin, wear }
import ./seen { mark_seen_at }
import ./shapes { ring }
import ./stroke { Stroke }
import ./worn { Worn }

// A first stroke, where a dot was added to it on frame 0, and what the page saved for that dot
// before shapes could sit. Each row says what kind the mark was then.
const old_saves: List<(List<Point>, Point, (Int, Int, Int))> = [
  // A dangle that's now paint, and one that's now a bird.
  (
    [point(400, 230), point(300, 60), point(470, 110), point(440, 230), point(400, 230)],
    point(300, 48),
    (49, 143, 61),
  ),
  (
    [point(475, 130), point(510, 188), point(440, 188), point(475, 130)],
    point(475, 116),
    (0, -8, 140),
  ),
  // Scenery that's now paint.
  (
    [point(728, 100), point(766, 182), point(690, 182), point(728, 100)],
    point(728, 86),
    (0, 0, -140),
  ),
  // Paint whose top rode with a horn, and now rides with the back.
  (
    [point(440, 240), point(580, 215), point(580, 160), point(530, 160), point(440, 240)],
    point(535, 148),
    (59, -141, -129),
  ),
  // Paint, a dangle, a bird and scenery that haven't changed.
  ([point(712, 198), point(728, 120), point(744, 198)], point(728, 112), (19, 20, -800)),
  ([point(890, 140), point(890, 220)], point(890, 234), (20, 140, 0)),
  (
    [point(380, 205), point(360, 160), point(400, 160), point(380, 205)],
    point(380, 148),
    (17, -6, -127),
  ),
  ([point(200, 80), point(260, 80)], point(230, 68), (7, 20, -120)),
]

fn open_saved(text: Str) -> Worn { Worn(brought_up_to_date(json.decode<Mark>(text))) }

test "whatever was joined to a saved mark opens where it was drawn, and does so again" {
  (path, drawn_at, (dot, x, y)) = each(old_saves)
  first = json.encode(medium(path))
  joined = `{"crayon":"blue","tip":"medium","dots":[{"x":` + "{x}" + `,"y":` + "{y}" + `}]}`
  var saved = `{"frame":0,"stroke":`
    + first
    + `,"trimmings":[{"dot":`
    + "{dot}"
    + `,"stroke":`
    + joined
    + `}]}`
  for _ in 0..2 {
    worn = open_saved(saved)
    expect distance(worn.place(worn.mark.trimmings[0], Pose.on(0)).end(), drawn_at) < 0.2
    saved = json.encode(worn.mark)
  }
}

test "paint that has no turns goes by the order of its marks, and is older than any that has one" {
  // The color lies on a near leg, so it covers the stripe unless that's the newer.
  (blanket, stripe) = (ring(point(510, 335), 65), [point(400, 320), point(490, 320)])
  (is_stripe_last, blanket_turn) = (each(true, false), each(0, 1))
  marks = [
    wear(Stroke { ..thin(blanket, poured: :white), turn: blanket_turn }),
    wear(thin(stripe, crayon: :blue)),
  ]
  saved: List<Worn> = if is_stripe_last { marks } else { marks.reversed() }
  seen = mark_seen_at(saved, point(470, 320), 0, Pose.on(0)) else panic("nothing is there")
  expect (saved[seen].mark.stroke.crayon == :blue) == (is_stripe_last and blanket_turn == 0)
}
