// The skin of one part, as a ladder of ribs. A part has the same number of ribs in every pose, so a
// place on the ladder names the same bit of skin however the part is bent.
import ../geometry { Axes, Bounds, Point, curve_through, distance, heading, nearest_share }

pub data Rib { start: Point, end: Point }

// `roll` slides the skin along the ribs, most of all in the middle, as if it were on a barrel that
// turns. It's between -1 and 1.
pub data Hide { ribs: List<Rib>, roll: F64 = 0.0 }

// `along` counts ribs, and `across` runs from 0 at their starts to 1 at their ends.
pub data Spot { along: F64, across: F64 }

// A smooth hide through a few key ribs, with `steps` gaps from each to the next.
pub fn Hide.through(keys: [Rib], steps: Int) -> Hide {
  starts = curve_through(keys.map(rib => rib.start), steps)
  ends = curve_through(keys.map(rib => rib.end), steps)
  Hide { ribs: List.filled_by(starts.size, i => Rib { start: starts[i], end: ends[i] }) }
}

// A limb that follows `joints`, and has the given radius at each.
pub fn Hide.tube(joints: [Point], radii: [F64], steps: Int) -> Hide {
  Hide.through(ribs_around(joints, radii), steps)
}

pub fn ribs_around(joints: [Point], radii: [F64]) -> List<Rib> {
  List.filled_by(joints.size, i => {
    way = heading(joints[max(i - 1, 0)], joints[min(i + 1, joints.size - 1)])
    side = way.perpendicular() * radii[i]
    Rib { start: joints[i] + side, end: joints[i] - side }
  })
}

pub fn Hide.moved(self, move: fn(Point) -> Point) -> Hide {
  Hide { ribs: @ribs.map(rib => Rib { start: move(rib.start), end: move(rib.end) }), roll: @roll }
}

pub fn Hide.length(self) -> F64 { F64(@ribs.size - 1) }

fn Hide.rib_at(self, along: F64) -> Rib {
  i = along.to_int_clamped(0, @ribs.size - 2)
  share = along - F64(i)
  Rib {
    start: @ribs[i].start.mix(@ribs[i + 1].start, share),
    end: @ribs[i].end.mix(@ribs[i + 1].end, share),
  }
}

// Where a spot is, and which way the skin there is turned.
pub fn Hide.axes_at(self, spot: Spot) -> Axes {
  rib = @rib_at(spot.along)
  rolled = spot.across + @roll * spot.across * (1.0 - spot.across)
  Axes { origin: rib.start.mix(rib.end, rolled), turn: heading(rib.start, rib.end) }
}

pub fn Hide.at(self, along: F64, across: F64) -> Point { @axes_at(Spot { along, across }).origin }

// Undoes the roll, by a form of the quadratic formula that also holds when there's none.
fn Hide.unrolled(self, rolled: F64) -> F64 {
  slope = 1.0 + @roll
  2.0 * rolled / (slope + (slope * slope - 4.0 * @roll * rolled).sqrt())
}

fn Rib.side_of(self, target: Point) -> Bool { (@end - @start).cross(target - @start) > 0.0 }

// The spot that's at `target`, or none if the hide doesn't cover it.
pub fn Hide.spot_under(self, target: Point) -> Spot? {
  for i in reverse 0..@ribs.size - 1 {
    if @ribs[i].side_of(target) == @ribs[i + 1].side_of(target) { continue }
    along = @crossing_after(i, target)
    rib = @rib_at(along)
    share = nearest_share(rib.start, rib.end, target)
    if 0.0 < share < 1.0 { return Spot { along, across: @unrolled(share) } }
  }

  none
}

// Finds by halving where, between rib `i` and the next, a rib would be in line with `target`.
fn Hide.crossing_after(self, i: Int, target: Point) -> F64 {
  side = @ribs[i].side_of(target)
  var low = F64(i), high = F64(i + 1)
  for _ in 0..14 {
    middle = (low + high) / 2.0
    if @rib_at(middle).side_of(target) == side { low = middle } else { high = middle }
  }

  low
}

// The spot under `target`, or else the nearest one on either of the hide's long edges.
pub fn Hide.nearest_spot(self, target: Point) -> Spot {
  if @spot_under(target) is some(spot) { return spot }
  var nearest = Spot { along: 0, across: 0 }, least = F64.infinity()
  for i in 0..@ribs.size - 1 {
    for across in [0.0, 1.0] {
      from = @ribs[i].start.mix(@ribs[i].end, across)
      to = @ribs[i + 1].start.mix(@ribs[i + 1].end, across)
      share = nearest_share(from, to, target)
      gap = distance(from.mix(to, share), target)
      if gap < least {
        least = gap
        nearest = Spot { along: F64(i) + share, across }
      }
    }
  }

  nearest
}

// The first and last ribs are edges too, such as the sole of a hoof.
pub fn Hide.distance_to(self, target: Point) -> F64 {
  to_ends = min(@ribs[0].distance_to(target), @ribs[@ribs.size - 1].distance_to(target))
  min(distance(@axes_at(@nearest_spot(target)).origin, target), to_ends)
}

fn Rib.distance_to(self, target: Point) -> F64 {
  distance(@start.mix(@end, nearest_share(@start, @end, target)), target)
}

// The edge of the hide, leaving out the ribs before `from`.
pub fn Hide.outline(self, from: Int = 0) -> List<Point> {
  ribs = @ribs[from..]
  ribs.map(rib => rib.start) + ribs.reversed().map(rib => rib.end)
}
