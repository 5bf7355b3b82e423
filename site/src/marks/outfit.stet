// Everything that the buffalo is wearing, oldest first.
import ../animal/parts { Part }
import ../animal/pose { Pose }
import ../animal/routine { Frame }
import ../geometry { Bounds, Point }
import ./attachment { Kind, choose }
import ./bucket { Shape, shape_at }
import ./coats { Coats }
import ./contact { measure }
import ./joining { host_for, is_bird_round }
import ./mark { Mark }
import ./rope { Air }
import ./scenery { Intake, is_scenery_in, pick_up, take_in, take_in_round }
import ./seen { mark_seen_at }
import ./stroke { Crayon, Stroke }
import ./worn { Worn }

const eraser_reach = 12.0

pub type Outfit { pub readonly worn: List<Worn>, pub coats: Coats = Map() }

pub fn Outfit.new() -> Outfit { Outfit { worn: [] } }

pub fn Outfit.is_bare(self) -> Bool { @worn.is_empty() and @coats.is_empty() }

pub fn Outfit.count(self, kind: Kind) -> Int { @worn.count(worn => worn.kind() == kind) }

pub fn Outfit.ride(edit self, seconds: F64, pose: Pose, air: Air) {
  claim @worn.size == (old @worn).size
  claim every i, before in old @worn {
    @worn[i].mark == before.mark and @worn[i].has_caught_up(pose)
  }

  for at in 0..@worn.size {
    invariant @worn.size == (old @worn).size
    invariant every i in 0..@worn.size { @worn[i].mark == (old @worn)[i].mark }
    invariant every i in 0..at { @worn[i].has_caught_up(pose) }

    spec before = @worn
    @worn[at].ride(seconds, pose, air)
    prove every i in 0..at { identical(@worn[i], before[i]) }
    prove @worn[at].has_caught_up(pose)
    prove every i in 0..at { @worn[i].has_caught_up(pose) }
  }
}

pub fn Outfit.marks(self) -> List<Mark> { @worn.map(worn => worn.mark) }

// Changes into other marks. Any that are already being worn carry on swinging, undisturbed.
pub fn Outfit.change_into(edit self, marks: [Mark]) {
  claim @worn.size == marks.size
  claim every i, mark in marks { @worn[i].mark == mark }

  var changed = List<Worn>()
  for mark in marks { changed.push(keep_or_put_on(mark, @worn)) }
  @worn = changed
}

fn keep_or_put_on(mark: Mark, wearing: [Worn]) -> Worn {
  claim result.mark == mark

  for worn in wearing {
    if worn.mark.frame == mark.frame and worn.mark.stroke.is_same_line(mark.stroke) {
      return worn.changed_to(mark)
    }
  }

  Worn(mark)
}

// The mark that `erase` would remove.
pub fn Outfit.under_eraser(self, at: Point, pose: Pose) -> Worn? {
  @worn[try mark_seen_at(@worn, at, eraser_reach, pose)]
}

// Removes the mark that's seen at a point, and returns whether there was one.
pub fn Outfit.erase(edit self, at: Point, pose: Pose) -> Bool {
  // It takes the very mark that was under the eraser, and nothing else.
  spec before = old @worn
  claim identical(@coats, old @coats)
  claim if (old self).under_eraser(at, pose) is some(lit) {
    result
      and (any i in 0..before.size {
        identical(before[i], lit) and identical(@worn, before[..i] + before[i + 1..])
      })
  } else {
    not result and identical(@worn, before)
  }

  seen = mark_seen_at(@worn, at, eraser_reach, pose) else return false
  _ = @worn.remove(seen)
  true
}

// What a color went into, which is a shape in a mark of that kind, or the coat of that part.
pub type Poured = shape(Kind) | coat(Part)

// Pours a color at a point, and returns where it went, or none if nothing changed.
pub fn Outfit.pour(edit self, crayon: Crayon, at: Point, pose: Pose) -> Poured? {
  // Every mark but scenery is still worn, and is held just as it was.
  claim every before in old @worn {
    before.kind() == :scenery or (any worn in @worn { worn.keeps_lines_of(before) })
  }

  // With no shape there, it goes on the part that's seen, and changes no mark and no other coat.
  spec is_in_shape = shape_at(old @worn, at, pose) is not none
  claim if is_in_shape { identical(@coats, old @coats) } else { identical(@worn, old @worn) }
  claim if not is_in_shape {
    every part: Part {
      @coats.get(part)
        == if pose.part_at(at) == part { some(crayon) } else { (old @coats).get(part) }
    }
  }

  if shape_at(@worn, at, pose) is some(shape) { return @pour_into(shape, crayon, pose) }
  part = try pose.part_at(at)
  if @coats.get(part) == crayon { return none }
  @coats[part] = crayon
  :coat(part)
}

fn Outfit.pour_into(edit self, shape: Shape, crayon: Crayon, pose: Pose) -> Poured? {
  claim identical(@coats, old @coats)
  claim every before in old @worn {
    before.kind() == :scenery or (any worn in @worn { worn.keeps_lines_of(before) })
  }

  kind = @worn[shape.mark].kind()
  intake = Intake { fill: @worn[shape.mark].inside(shape.stroke, pose), poured_into: kind }
  (place, pieces) = take_in_round(edit @worn, shape.mark, intake, pose)
  edit host = @worn[place]
  is_as_before = pieces.is_empty() and host.mark.stroke_at(shape.stroke).poured == crayon
  host.pour(shape.stroke, crayon)
  for piece in pieces {
    invariant host.keeps_lines_of((old @worn)[shape.mark])

    host.trim_inside(shape.stroke, piece, pose)
  }

  if is_as_before { none } else { :shape(kind) }
}

// The turn of a stroke that's newer than all that are being worn.
fn Outfit.next_turn(self) -> Int {
  claim every worn in @worn {
    worn.mark.stroke.turn < result
      and (every trimming in worn.mark.trimmings { trimming.stroke.turn < result })
  }

  var newest = 0
  for worn in @worn { newest = max(newest, worn.mark.newest_turn()) }
  newest + 1
}

// What became of a stroke. It's either a mark of its own, or a trimming on a mark of that kind.
pub type Outcome = made(Kind) | joined(Kind)

// Adds a stroke that the child has drawn, as the newest of all.
pub fn Outfit.add(edit self, frame: Frame, drawn: Stroke) -> Outcome {
  require drawn.poured is none
  spec stroke = Stroke { ..drawn, turn: old @next_turn() }

  // The stroke is either a new mark on this frame, or it's joined to one, just where it was drawn.
  claim if result is :made(kind) {
    @worn.last() is some(worn)
      and worn.kind() == kind
      and worn.mark.frame == frame
      and worn.mark.stroke == stroke
  }

  claim if result is :joined(kind) {
    any host in old @worn {
      any worn in @worn {
        worn.kind() == kind
          and worn.mark.stroke == host.mark.stroke
          and worn.mark.trimmings.get(host.mark.trimmings.size) is some(added)
          and worn.place(added, Pose.on(frame)) == stroke
      }
    }
  }

  // Joining makes no new mark, and does away with none but scenery that the stroke is filled over.
  claim if result is :joined(_) {
    0 <= (old @worn).size - @worn.size <= count_in(stroke, old @worn, Pose.on(frame))
  }

  // If it's filled in, no scenery is left wholly inside it, apart from its own mark.
  claim if result is :joined(_) | :made(:bird) | :made(:scenery) {
    count_in(stroke, @worn, Pose.on(frame)) <= 1
  }

  // What's drawn on a bird never becomes another mark, which the bird could hide.
  spec is_on_bird = any worn in old @worn { is_bird_round(worn, stroke, Pose.on(frame)) }
  claim if is_on_bird { result == :joined(:bird) }

  // Any other that touches the buffalo gets the kind that its touches choose, whatever else is
  // being worn. The exception is a bird's part, which stands on the back: it's either a bird by
  // itself, or no bigger than a leg.
  spec contact = measure(stroke, Pose.on(frame))
  spec own_kind = choose(contact).kind()
  claim match result {
    :made(kind) => kind == own_kind
    :joined(kind) => is_on_bird
      or own_kind == :scenery
      or (kind == :bird
        and contact.stands_on_back
        and (own_kind == :bird or Bounds.around(stroke.points()).longer_side() <= 34.0))
  }

  // Nothing else that's joined to what the buffalo wears is more than 400 units wide or high.
  claim if result is :joined(kind)
      and kind != :scenery
      and own_kind == :scenery
      and not is_on_bird {
    every dot in stroke.dots {
      every other in stroke.dots { dot.x - other.x <= 4000 and dot.y - other.y <= 4000 }
    }
  }

  (pose, newest) = (Pose.on(frame), Stroke { ..drawn, turn: @next_turn() })
  var alone = Worn(Mark { frame, stroke: newest })
  if host_for(@worn, alone, pose) is some(host) { return :joined(@join(host, newest, pose)) }

  kind = alone.kind()
  if kind != :scenery {
    for piece in pick_up(edit @worn, newest, pose) { alone.trim(piece, pose) }
  }

  @fill_in(edit alone, pose)
  @worn.push(alone)
  :made(kind)
}

// What the stroke takes in is fixed to the same dot as it is, so that they move as one.
fn Outfit.join(edit self, at: Int, stroke: Stroke, pose: Pose) -> Kind {
  spec before = old @worn[at]
  claim result == before.kind()
  claim any worn in @worn {
    worn.kind() == result
      and worn.mark.stroke == before.mark.stroke
      and worn.mark.trimmings.get(before.mark.trimmings.size) is some(added)
      and worn.place(added, pose) == stroke
  }

  claim 0 <= (old @worn).size - @worn.size <= count_in(stroke, old @worn, pose)
  claim count_in(stroke, @worn, pose) <= 1

  (place, pieces) = take_in_round(edit @worn, at, Intake { fill: stroke.fill() }, pose)
  @worn[place].trim([stroke] + pieces.flatten(), pose)
  @worn[place].kind()
}

// A new mark's first stroke is only filled in if it's a bird or scenery.
fn Outfit.fill_in(edit self, edit newcomer: Worn, pose: Pose) {
  if newcomer.kind() is :bird | :scenery {
    newcomer.trim(@remove_scenery_in(newcomer.mark.stroke, pose), pose)
  }
}

// Removes the scenery that a new mark's stroke is filled in over, and returns all its strokes.
fn Outfit.remove_scenery_in(edit self, stroke: Stroke, pose: Pose) -> List<Stroke> {
  claim count_in(stroke, @worn, pose) == 0

  take_in(edit @worn, Intake { fill: stroke.fill() }, pose).flatten()
}

// Adds strokes that are already known to make one mark. They share the newest turn.
pub fn Outfit.add_whole(edit self, frame: Frame, drawn: [Stroke]) -> Outcome {
  require drawn.size >= 1
  claim @worn.last() is some(worn)
    and worn.mark.frame == frame
    and worn.mark.stroke == Stroke { ..drawn[0], turn: old @next_turn() }

  turn = @next_turn()
  strokes = drawn.map(stroke => Stroke { ..stroke, turn })
  var worn = Worn(Mark { frame, stroke: strokes[0] })
  pose = Pose.on(frame)
  @fill_in(edit worn, pose)
  for stroke in strokes[1..] { worn.trim([stroke] + @remove_scenery_in(stroke, pose), pose) }

  kind = worn.kind()
  @worn.push(worn)
  :made(kind)
}

// How many pieces of scenery are wholly inside a stroke's fill.
spec fn count_in(stroke: Stroke, marks: [Worn], pose: Pose) -> Int {
  marks.count(worn => is_scenery_in(stroke.fill(), worn, pose))
}
