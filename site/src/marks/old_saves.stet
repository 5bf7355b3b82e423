// All that's done for outfits that earlier versions saved. They can lack three things:
// - Coats and poured colors. They open with none, which needs no code.
// - Shapes that sit. Their trimmings have no `knows_seats`, and `brought_up_to_date` mends them as
//   they're opened.
// - Turns. All their strokes have turn 0, and `is_newer_without_turns` tells them apart.
import ../animal/pose { Pose }
import ./contact { measure }
import ./hold { Hold }
import ./ink { MarkedInk }
import ./mark { Mark, Trimming }
import ./mount { Mount }
import ./seat { seat_of }
import ./stroke { Dot }

// A shape that was saved before it could sit has a new hold, and its trimmings were measured from
// the old one. This measures them again, so that they keep their places on the shape.
pub fn brought_up_to_date(mark: Mark) -> Mark {
  claim result.frame == mark.frame and result.stroke == mark.stroke
  claim if every trimming in mark.trimmings { trimming.knows_seats } { result == mark }

  if mark.trimmings.all(trimming => trimming.knows_seats) { return mark }
  pose = Pose.on(mark.frame)
  if seat_of(mark.stroke, pose) is none { return mark }
  before = Hold(mark, measure(mark.stroke, pose, can_sit: false))
  now = Hold(mark, measure(mark.stroke, pose))
  trimmings = mark.trimmings.map(trimming => {
    from = before.axes_at(mark, trimming.dot, pose)
    to = Mount(now.axes_at(mark, trimming.dot, pose))
    Trimming(
      trimming.dot,
      trimming.stroke.moved(at => to.measure(Dot.near(from.place(at.point())))),
    )
  })

  Mark { ..mark, trimmings }
}

// Strokes go by the age of their marks, and then by the order in which they became part of them.
// That can change, as scenery is taken in, so they can't be given turns when they're opened.
pub fn is_newer_without_turns(one: MarkedInk, other: MarkedInk) -> Bool {
  (one.mark, one.ink.stroke.order()) > (other.mark, other.ink.stroke.order())
}
