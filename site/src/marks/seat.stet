// A closed shape sits on the buffalo if its lowest point touches it and its highest point doesn't.
import ../animal/parts { Part }
import ../animal/pose { Pose }
import ../geometry { Point }
import ./stroke { Dot, Stroke }

// Both are in tenths of a unit. A line cuts a corner by as much as the space between two dots, and
// how much depends on where it began. So two corners that were drawn level can be `corner_cut`
// apart in height, and the edge between them can slope by `level_step` from one dot to the next.
const corner_cut = 40
const level_step = 5

// The part that a stroke sits on, or none if it doesn't sit.
pub fn seat_of(stroke: Stroke, pose: Pose) -> Part? {
  spec dots = stroke.dots

  // Any one of the lowest dots is enough to sit on, even by a near miss, if the top is in the air.
  claim every foot in dots {
    if stroke.is_loop()
        and (every dot in dots { dot.y <= foot.y })
        and pose.part_at(foot.point(), reach: stroke.reach()) is not none
        and (every top in dots {
          (any dot in dots { dot.y < top.y - 40 })
            or pose.part_at(top.point(), reach: stroke.tip.width / 2.0) is none
        }) {
      result is not none
    }
  }

  // Nothing sits that's open, that touches with one of its highest dots, or whose foot is in the
  // air.
  claim if result is some(seat) {
    stroke.is_loop()
      and (every top in dots {
        (any dot in dots { dot.y < top.y })
          or pose.part_at(top.point(), reach: stroke.tip.width / 2.0) is none
      })
      and (any foot in dots {
        (every dot in dots { dot.y <= foot.y + 40 })
          and pose.part_at(foot.point(), reach: stroke.reach()) == seat
      })
  }

  if not stroke.is_loop() { return none }
  if part_under(farthest(stroke, :up), stroke.tip.width / 2.0, pose) is not none { return none }

  part_under(farthest(stroke, :down), stroke.reach(), pose)
}

// The part that most of the dots touch, or none if they're all in the air.
fn part_under(dots: [Dot], reach: F64, pose: Pose) -> Part? {
  claim result is not none
    or (every dot in dots { pose.part_at(dot.point(), reach: reach) is none })
  claim result is none or (any dot in dots { pose.part_at(dot.point(), reach: reach) == result })

  touches = dots.map(dot => pose.part_at(dot.point(), reach: reach))
  touched = Part.all.filter(part => touches.has(part))
  touched.max_by(part => (touches.count(touch => touch == part), part.depth))
}

// All the lowest points of a closed shape.
pub fn base_of(stroke: Stroke) -> List<Point> { farthest(stroke, :down).map(dot => dot.point()) }

type Way = up | down

fn Way.distance(self, dot: Dot) -> Int {
  if self == :down { dot.y } else { -dot.y }
}

// The dots of a closed line that are equally high, or equally low.
fn farthest(stroke: Stroke, way: Way) -> List<Dot> {
  claim every dot in stroke.dots {
    result.has(dot) or (any other in stroke.dots { way.distance(other) > way.distance(dot) })
  }

  claim every dot in result {
    stroke.dots.has(dot)
      and (every other in stroke.dots { way.distance(other) <= way.distance(dot) + corner_cut })
  }

  dots = stroke.dots
  limit = dots.map(dot => way.distance(dot)).max() else return []
  shortfalls = dots.map(dot => limit - way.distance(dot))
  var found = List<Dot>()
  for i, dot in dots {
    if shortfalls[i] > corner_cut { continue }
    if shortfalls[i] <= level_step
        or (turns_back(shortfalls, i, 1) and turns_back(shortfalls, i, -1))
        or (not stroke.ends_meet() and is_tip(shortfalls, i)) {
      found.push(dot)
    }
  }

  found
}

// An end that has run on, and points outward, is as good as a corner.
fn is_tip(shortfalls: [Int], dot: Int) -> Bool {
  (dot == 0 and shortfalls[1] > shortfalls[dot] + level_step)
    or (dot == shortfalls.size - 1 and shortfalls[dot - 1] > shortfalls[dot] + level_step)
}

// Follows the line from a dot for as long as it's level, and says whether it then turns back. It
// does at a corner or along a level base, but not on a tilted brim or at the side of a ring. A line
// that gets as far as the shape goes has to turn back, however gently.
fn turns_back(shortfalls: [Int], from: Int, step: Int) -> Bool {
  var here = shortfalls[from]
  for count in 1..shortfalls.size {
    next = shortfalls[(from + count * step).floor_mod(shortfalls.size)]
    if (next - here).abs() > level_step { return next > here }
    if next > corner_cut { return false }
    if next <= level_step { return true }
    here = next
  }

  true
}
