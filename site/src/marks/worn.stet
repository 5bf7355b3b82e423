// A mark that the buffalo is wearing.
import ../animal/parts { Part }
import ../animal/pose { Pose }
import ../geometry { Area, Bounds, Point, distance }
import ./attachment { Attachment, Contact, Kind, choose }
import ./contact { measure }
import ./hanging { Tie }
import ./hold { Hold, paint_for }
import ./mark { Mark, StrokeId, Trimming }
import ./mount { Mount, is_shifted }
import ./paint { Paint, Pin }
import ./rope { Air }
import ./seat { seat_of }
import ./stroke { Crayon, Dot, Stroke }

pub type Worn { pub readonly mark: Mark, pub readonly hold: Hold }
  // For as long as it's worn, a mark has the one kind of attachment that its touches chose.
  claim @hold.kind() == choose(measure(@mark.stroke.line(), Pose.on(@mark.frame))).kind()
  // A closed shape that sits on the buffalo is paint, unless it's a bird.
  claim if seat_of(@mark.stroke.line(), Pose.on(@mark.frame)) is not none {
    @hold is :skin(_) | :bird(_)
  }
  claim if @hold is :skin(paint) {
    paint.frame == @mark.frame and paint.dots == @mark.stroke.dots
  }
  // Paint follows from the frame and the first stroke alone, so nothing later can change it.
  claim if @hold is :skin(paint) {
    identical(
      paint,
      paint_for(@mark.frame, @mark.stroke, measure(@mark.stroke.line(), Pose.on(@mark.frame))),
    )
  }
  // Each dot of paint is pinned to the part that it was drawn on.
  claim if @hold is :skin(paint) {
    every i, dot in paint.dots {
      every part: Part {
        if Pose.on(@mark.frame).shows(part, dot.point()) { paint.pins[i].part == part }
      }
    }
  }
  // A wing rides with the part that both its ends are on, whatever else it crosses.
  claim if @hold is :skin(paint) {
    keeps_its_wing(paint, measure(@mark.stroke.line(), Pose.on(@mark.frame)))
  }
  claim if @hold is :dangle(hanging) | :cord(hanging) { hanging.size() == @mark.stroke.dots.size }
  // A dangle or a cord is tied by the dots that were chosen, to the skin that they were drawn on.
  claim match @hold {
    :dangle(hanging) => chosen_for(@mark) == :dangle(hanging.start.dot)
      and hanging.end is none
      and is_as_drawn(hanging.start, @mark)
    :cord(hanging) => hanging.end is some(end)
      and chosen_for(@mark) == :cord(hanging.start.dot, end.dot)
      and is_as_drawn(hanging.start, @mark)
      and is_as_drawn(end, @mark)
    else => true
  }

spec fn chosen_for(mark: Mark) -> Attachment {
  choose(measure(mark.stroke.line(), Pose.on(mark.frame)))
}

// If a line that doesn't sit is more than half in the air, and both its ends are on one part, then
// all that's in the air is pinned to that part.
spec fn keeps_its_wing(paint: Paint, contact: Contact) -> Bool {
  touches = contact.touches
  if contact.seat is none
      and touches.count(touch => touch is none) * 2 > touches.size
      and touches[0] is some(part)
      and touches[touches.size - 1] == part {
    every i, touch in touches { touch is not none or paint.pins[i].part == part }
  }
}

// The pin for the bit of skin that a dot was drawn on, or none if it was drawn in the air.
spec fn skin_under(mark: Mark, dot: Int) -> Pin? {
  pose = Pose.on(mark.frame)
  part = try try measure(mark.stroke.line(), pose).touches.get(dot)
  Pin(part, mark.stroke.dots[dot].point(), pose)
}

spec fn is_as_drawn(tie: Tie, mark: Mark) -> Bool {
  identical(some(tie.pin), skin_under(mark, tie.dot))
}

pub fn Worn.new(mark: Mark) -> Worn {
  claim result.mark == mark

  Worn { mark, hold: Hold(mark, measure(mark.stroke.line(), Pose.on(mark.frame))) }
}

pub fn Worn.kind(self) -> Kind { @hold.kind() }

// Whether a mark that hangs has followed the buffalo into this pose. `points` says what that means.
pub spec fn Worn.has_caught_up(self, pose: Pose) -> Bool {
  opaque

  if @hold is :dangle(hanging) | :cord(hanging) { hanging.has_caught_up(pose) }
}

pub fn Worn.ride(edit self, seconds: F64, pose: Pose, air: Air) {
  claim @mark == old @mark

  // However far the buffalo has moved, and in however little time, nothing comes untied.
  claim @has_caught_up(pose)

  // Neither gravity nor the wind moves paint, so it can't topple.
  claim if old @kind() == :skin { identical(self, old self) }

  match edit @hold {
    :dangle(hanging) | :cord(hanging) => hanging.swing(seconds, pose, air)
    :bird(bird) => bird.ride(seconds, pose)
    :skin(_) | :scenery => {}
  }
}

// Where each of the mark's dots is now.
pub fn Worn.points(self, pose: Pose) -> List<Point> {
  spec dots = @mark.stroke.dots
  claim result.size == dots.size

  // Whatever has happened since, a skin mark is just where it was drawn on its own frame.
  claim if @kind() == :skin and identical(pose, Pose.on(@mark.frame)) {
    result.size == dots.size and (every i in 0..dots.size { identical(result[i], dots[i].point()) })
  }

  // Each dot that a mark hangs by is on the very bit of skin that it was drawn on.
  claim if @has_caught_up(pose) {
    match chosen_for(@mark) {
      :dangle(at) => is_on_its_skin(result, at, @mark, pose)
      :cord(from, to) =>
        is_on_its_skin(result, from, @mark, pose) and is_on_its_skin(result, to, @mark, pose)
      :skin | :bird | :scenery => true
    }
  }

  // All of a bird's dots move by the same amount, so it can't tilt.
  claim if @hold is :bird(bird) {
    every i in 0..dots.size { identical(result[i], dots[i].point() + bird.shift()) }
  }

  match @hold {
    :skin(paint) => paint.points(pose)
    :dangle(hanging) | :cord(hanging) => hanging.points()
    :bird(bird) => @mark.stroke.dots.map(dot => dot.point() + bird.shift())
    :scenery => @mark.stroke.points()
  }
}

spec fn is_on_its_skin(points: [Point], dot: Int, mark: Mark, pose: Pose) -> Bool {
  skin_under(mark, dot) is some(pin)
    and 0 <= dot < points.size
    and identical(points[dot], pin.at(pose))
}

// Fixes some strokes, just where they are now, to the dot that's nearest to the middle of them.
pub fn Worn.trim(edit self, strokes: [Stroke], pose: Pose) {
  spec earlier = old @mark.trimmings
  claim identical(@hold, old @hold) and @mark == Mark { ..old @mark, trimmings: @mark.trimmings }
  claim @mark.trimmings.size == earlier.size + strokes.size
    and @mark.trimmings[..earlier.size] == earlier

  // In this pose, each of them is put back exactly as it was drawn.
  claim every i, stroke in strokes { @place(@mark.trimmings[earlier.size + i], pose) == stroke }

  middle = Bounds.around(strokes.flat_map(stroke => stroke.points())).center()
  points = @points(pose)
  dot = List.filled_by(points.size, i => i).min_by(i => distance(points[i], middle)) else return
  @trim_at(dot, strokes, pose)
}

// Fixes some strokes that are inside one of the mark's own. A trimming and what's in it move as
// one.
pub fn Worn.trim_inside(edit self, id: StrokeId, strokes: [Stroke], pose: Pose) {
  spec earlier = old @mark.trimmings
  claim identical(@hold, old @hold) and @mark == Mark { ..old @mark, trimmings: @mark.trimmings }
  claim @mark.trimmings.size == earlier.size + strokes.size
    and @mark.trimmings[..earlier.size] == earlier

  match id {
    :first => @trim(strokes, pose)
    :trimming(index) => @trim_at(@mark.trimmings[index].dot, strokes, pose)
  }
}

fn Worn.trim_at(edit self, dot: Int, strokes: [Stroke], pose: Pose) {
  mount = Mount(@hold.axes_at(@mark, dot, pose))
  for stroke in strokes {
    @mark.trimmings.push(Trimming(dot, stroke.moved(at => mount.measure(at))))
  }
}

// The same hold, for a mark that differs only in its trimmings and in what's poured into it.
pub fn Worn.changed_to(self, mark: Mark) -> Worn {
  require mark.frame == @mark.frame and mark.stroke.is_same_line(@mark.stroke)
  claim result.mark == mark and identical(result.hold, @hold)

  Worn {
    mark: Mark {
      ..@mark,
      stroke: Stroke { ..@mark.stroke, poured: mark.stroke.poured },
      trimmings: mark.trimmings,
    },
    hold: @hold,
  }
}

// Whether this is an earlier mark, held just as it was, with all the lines that it had.
pub spec fn Worn.keeps_lines_of(self, before: Worn) -> Bool {
  identical(@hold, before.hold)
    and @mark.frame == before.mark.frame
    and @mark.stroke.is_same_line(before.mark.stroke)
    and @mark.trimmings.size >= before.mark.trimmings.size
    and (every i, trimming in before.mark.trimmings {
      @mark.trimmings[i].dot == trimming.dot
        and @mark.trimmings[i].stroke.is_same_line(trimming.stroke)
    })
}

// Then it's of the same kind, and those lines are where they would have been, in any pose.
pub proof fn lines_stay_put(before: Worn, after: Worn, pose: Pose) {
  require after.keeps_lines_of(before)
  claim after.kind() == before.kind() and identical(after.points(pose), before.points(pose))
  claim every i, trimming in before.mark.trimmings {
    if before.place(trimming, pose) returns was
        and after.place(after.mark.trimmings[i], pose) returns now {
      now.dots == was.dots
    }
  }
}

// Pours a color into one of the mark's strokes.
pub fn Worn.pour(edit self, id: StrokeId, crayon: Crayon) {
  claim @mark.stroke_at(id).poured == crayon
  claim @keeps_lines_of(old self) and @mark.trimmings.size == (old @mark.trimmings).size

  @mark.stroke_at(id).poured = crayon
}

// What's now inside the loop of one of the mark's strokes, or none if that's open.
pub fn Worn.inside(self, id: StrokeId, pose: Pose) -> Area? {
  points = match id {
    :first => @points(pose)
    :trimming(index) => @place(@mark.trimmings[index], pose).points()
  }

  @mark.stroke_at(id).inside(points)
}

// A trimming's stroke, where it is now.
pub fn Worn.place(self, trimming: Trimming, pose: Pose) -> Stroke {
  spec dots = trimming.stroke.dots

  // On a bird, all of its dots move by one amount, which is the bird's own to the nearest tenth.
  claim if @hold is :bird(bird) {
    shift = Dot.near(@mark.stroke.dots[trimming.dot].point() + bird.shift())
    result.dots.size == dots.size
      and (every i, dot in dots { is_shifted(dot, shift, result.dots[i]) })
  }

  mount = Mount(@hold.axes_at(@mark, trimming.dot, pose))
  trimming.stroke.moved(at => mount.place(at))
}

// So a stroke that joined paint comes back to its place in the pose where it was drawn, whatever
// has happened since, even if the mark has been taken off and put on again.
pub proof fn paint_keeps_its_trimmings(first: Worn, later: Worn, trimming: Trimming, pose: Pose) {
  require first.kind() == :skin and 0 <= trimming.dot < first.mark.stroke.dots.size
  require later.mark.frame == first.mark.frame and later.mark.stroke == first.mark.stroke
  claim later.place(trimming, pose) == first.place(trimming, pose)
}
