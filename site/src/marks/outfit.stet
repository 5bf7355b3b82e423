// Everything that the buffalo is wearing, oldest first.
import ../animal/pose { Pose }
import ../animal/routine { Frame }
import ../geometry { Bounds, Point }
import ./attachment { Kind, choose }
import ./contact { is_leg_sized, measure }
import ./layers { inks, mark_seen_at, reaches }
import ./mark { Mark }
import ./rope { Air }
import ./stroke { Stroke }
import ./worn { Worn }

const eraser_reach = 12.0
const leg_spread = 18.0
const largest_load = 200.0

pub type Outfit { pub readonly worn: List<Worn> }

pub fn Outfit.new() -> Outfit { Outfit { worn: [] } }

pub fn Outfit.count(self, kind: Kind) -> Int { @worn.count(worn => worn.kind() == kind) }

pub fn Outfit.ride(edit self, seconds: F64, pose: Pose, air: Air) {
  claim @worn.size == (old @worn).size
  claim every i, before in old @worn {
    @worn[i].mark == before.mark and @worn[i].has_caught_up(pose)
  }

  for at in 0..@worn.size {
    invariant @worn.size == (old @worn).size
    invariant every i in 0..@worn.size { @worn[i].mark == (old @worn)[i].mark }
    invariant every i in 0..at { @worn[i].has_caught_up(pose) }

    spec before = @worn
    @worn[at].ride(seconds, pose, air)
    prove every i in 0..at { identical(@worn[i], before[i]) }
    prove @worn[at].has_caught_up(pose)
    prove every i in 0..at { @worn[i].has_caught_up(pose) }
  }
}

pub fn Outfit.marks(self) -> List<Mark> { @worn.map(worn => worn.mark) }

// Changes into other marks. Any that are already being worn carry on swinging, undisturbed.
pub fn Outfit.change_into(edit self, marks: [Mark]) {
  claim @worn.size == marks.size
  claim every i, mark in marks { @worn[i].mark == mark }

  var changed = List<Worn>()
  for mark in marks { changed.push(keep_or_put_on(mark, @worn)) }
  @worn = changed
}

fn keep_or_put_on(mark: Mark, wearing: [Worn]) -> Worn {
  claim result.mark == mark

  for worn in wearing {
    if worn.mark.frame == mark.frame and worn.mark.stroke == mark.stroke {
      return worn.with_trimmings(mark.trimmings)
    }
  }

  Worn(mark)
}

// Removes the mark that's seen at a point, and returns whether there was one.
pub fn Outfit.erase(edit self, at: Point, pose: Pose) -> Bool {
  seen = mark_seen_at(@worn, at, eraser_reach, pose) else return false
  _ = @worn.remove(seen)
  true
}

// What became of a stroke. It's either a mark of its own, or a trimming on a mark of that kind.
pub type Outcome = made(Kind) | joined(Kind)

pub fn Outfit.add(edit self, frame: Frame, stroke: Stroke) -> Outcome {
  // The stroke is either a new mark on this frame, or it's joined to one, just where it was drawn.
  claim if result is :made(kind) {
    @worn.last() is some(worn)
      and worn.kind() == kind
      and worn.mark.frame == frame
      and worn.mark.stroke == stroke
  }

  claim if result is :joined(kind) {
    @worn.size == (old @worn).size
      and (any worn in @worn {
        worn.kind() == kind
          and worn.mark.trimmings.last() is some(added)
          and worn.place(added, Pose.on(frame)) == stroke
      })
  }

  // A stroke that touches the buffalo gets the kind that its touches choose, whatever else is being
  // worn. The exception is a bird's part, which stands on the back: it's either a bird by itself,
  // or no bigger than a leg.
  spec contact = measure(stroke, Pose.on(frame))
  spec own_kind = choose(contact).kind()
  claim match result {
    :made(kind) => kind == own_kind
    :joined(kind) => own_kind == :scenery
      or (kind == :bird
        and contact.stands_on_back
        and (own_kind == :bird or Bounds.around(stroke.points()).longer_side() <= 34.0))
  }

  pose = Pose.on(frame)
  var alone = Worn(Mark { frame, stroke })
  if @host_for(alone, pose) is some(host) {
    @worn[host].trim([stroke], pose)
    return :joined(@worn[host].kind())
  }

  kind = alone.kind()
  if kind != :scenery {
    for picture in @take_scenery_at(stroke, pose) { alone.trim(picture, pose) }
  }

  @worn.push(alone)
  :made(kind)
}

// Adds strokes that are already known to make one mark.
pub fn Outfit.add_whole(edit self, frame: Frame, strokes: [Stroke]) -> Outcome {
  require strokes.size >= 1
  claim @worn.last() is some(worn) and worn.mark.frame == frame and worn.mark.stroke == strokes[0]

  var worn = Worn(Mark { frame, stroke: strokes[0] })
  pose = Pose.on(frame)
  for stroke in strokes[1..] { worn.trim([stroke], pose) }
  kind = worn.kind()
  @worn.push(worn)
  :made(kind)
}

// A child draws one thing in several strokes. So a stroke that misses the buffalo joins the newest
// mark that it touches, and a bird's legs join the bird, although they touch the back.
fn Outfit.host_for(self, newcomer: Worn, pose: Pose) -> Int? {
  stroke = newcomer.mark.stroke
  points = stroke.points()
  if newcomer.kind() == :scenery {
    return @worn.find_last_where(worn => reaches(worn, points, stroke.reach(), pose))
  }

  // A short leg can be mostly on the hide, and so not be a bird by itself.
  is_short_leg = is_leg_sized(stroke) and measure(stroke, pose).stands_on_back
  is_leg = (newcomer.kind() == :bird or is_short_leg)
    and not stroke.is_loop()
    and points.any(at => pose.part_at(at) is none)
  if not is_leg { return none }
  @worn.find_last_where(worn => worn.kind() == :bird and reaches(worn, points, leg_spread, pose))
}

// A star that's drawn before its string waits in the air, and the string then picks it up. This
// removes each such picture, and returns its strokes.
fn Outfit.take_scenery_at(edit self, stroke: Stroke, pose: Pose) -> List<List<Stroke>> {
  in_air = stroke.points().filter(at => pose.part_at(at) is none)
  var pictures = List<List<Stroke>>()
  while @worn.find_where(
    worn => is_portable(worn, pose) and reaches(worn, in_air, stroke.reach(), pose)
  ) is some(i) {
    picture = @worn.remove(i)
    var strokes: List<Stroke> = [picture.mark.stroke]
    for trimming in picture.mark.trimmings { strokes.push(picture.place(trimming, pose)) }
    pictures.push(strokes)
  }

  pictures
}

fn is_portable(worn: Worn, pose: Pose) -> Bool {
  worn.kind() == :scenery
    and Bounds.around(inks(worn, pose).flat_map(ink => ink.points)).longer_side() <= largest_load
}
