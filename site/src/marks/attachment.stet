// The first rule: each mark gets exactly one kind of attachment, chosen from where it touches.
import ../animal/parts { Part }

pub type Kind = skin | dangle | cord | bird | scenery

// `at`, `from` and `to` say which of the mark's points are tied to the buffalo.
pub type Attachment = skin | dangle(at: Int) | cord(from: Int, to: Int) | bird | scenery

pub fn Attachment.kind(self) -> Kind {
  match self {
    :skin => :skin
    :dangle(_) => :dangle
    :cord(_, _) => :cord
    :bird => :bird
    :scenery => :scenery
  }
}

// How a mark meets the buffalo, on the frame where it's drawn.
pub data Contact {
  // The part under each of the mark's points, which are evenly spaced, or none for open air.
  touches: List<Part?>,
  // It's little, and its lowest point is at the top of the back.
  stands_on_back: Bool = false,
  // It's closed, though its ends may run on a little.
  is_loop: Bool = false,
  // It goes to and fro, as coloring does.
  is_winding: Bool = false,
  // The part that it sits on, if it's closed and touches at the bottom but not at the top.
  seat: Part? = none,
} where is_loop or seat is none

// Fewer points than this past the edge are only a slip of the hand.
const shortest_loose_end = 5

pub fn choose(contact: Contact) -> Attachment {
  spec touched = contact.touches
  claim (result is :scenery)
    == (contact.seat is none and (every touch in touched { touch is none }))
  claim (result is :bird)
    == (result is not :scenery and contact.stands_on_back and not contact.is_mostly_on())
  claim if result is :cord(from, to) {
    0 <= from < to < touched.size
      and touched[from] is not none
      and touched[to] is not none
      and touched[from] != touched[to]
  }

  claim if result is :dangle(at) { 0 <= at < touched.size and touched[at] is not none }

  claim if contact.seat is not none { result is :skin | :bird }

  // A mark that's drawn wholly on one part never comes loose.
  claim if touched.size > 0
      and (every touch in touched { touch is not none and touch == touched[0] }) {
    result is :skin
  }

  // A line whose first point is on the buffalo, and whose second half is all in the air, dangles.
  claim if touched.size >= 10
      and not contact.stands_on_back
      and contact.seat is none
      and touched[0] is not none
      and (every i in touched.size / 2..touched.size { touched[i] is none }) {
    result == :dangle(0)
  }

  // So does one that's drawn toward the buffalo, and it's tied where it ends.
  claim if touched.size >= 10
      and not contact.stands_on_back
      and contact.seat is none
      and touched[touched.size - 1] is not none
      and (every i in 0..touched.size / 2 { touched[i] is none }) {
    result == :dangle(touched.size - 1)
  }

  // A line from one part to another, through open air, is a cord that's tied at its two ends.
  claim if touched.has(none)
      and not contact.stands_on_back
      and not contact.is_loop
      and not contact.is_winding
      and touched[0] is some(start)
      and touched[touched.size - 1] is some(end)
      and start != end {
    result == :cord(0, touched.size - 1)
  }

  is_mostly_on = contact.is_mostly_on()
  is_bird = contact.stands_on_back and not is_mostly_on
  if contact.seat is not none {
    return if is_bird { :bird } else { :skin }
  }

  touches = contact.touches
  first = touches.find_where(touch => touch is not none) else return :scenery
  last = touches.find_last_where(touch => touch is not none) else return :scenery
  if is_bird { return :bird }

  (before, after) = (first, touches.size - 1 - last)
  if is_loose_end(after, before, touches.size) { return :dangle(first) }
  if is_loose_end(before, after, touches.size) { return :dangle(last) }
  if contact.is_loop and not is_mostly_on { return :dangle(first) }

  is_coloring = contact.is_winding and is_mostly_on
  spans_parts = touches[first] != touches[last] and leaves_skin(touches[first..last + 1])
  if spans_parts and not is_coloring { :cord(first, last) } else { :skin }
}

// A child gets the same kind of mark from either end of the same touches.
pub proof fn direction_is_ignored(forward: Contact, backward: Contact) {
  require backward == Contact { ..forward, touches: forward.touches.reversed() }
  claim choose(backward).kind() == choose(forward).kind()

  // The first touch one way is the last the other way, and the same stretch lies between them.
  (there, back) = (forward.touches, backward.touches)
  end = there.size - 1
  prove backward.is_mostly_on() == forward.is_mostly_on()
  prove back.size == there.size and (every i in 0..there.size { back[end - i] == there[i] })
  if there.find_where(touch => touch is not none) is some(first)
      and there.find_last_where(touch => touch is not none) is some(last) {
    prove back[end - last] == there[last] and back[end - first] == there[first]
    prove back.find_where(touch => touch is not none) == end - last
    prove back.find_last_where(touch => touch is not none) == end - first
    skin_is_left_both_ways(there[first..last + 1], back[end - last..end - first + 1])
    skin_is_left_both_ways(back[end - last..end - first + 1], there[first..last + 1])
  }
}

proof fn skin_is_left_both_ways(there: [Part?], back: [Part?]) {
  require back.size == there.size
    and (every i in 0..there.size { back[there.size - 1 - i] == there[i] })
  claim if leaves_skin(there) { leaves_skin(back) }
}

fn Contact.is_mostly_on(self) -> Bool {
  @touches.count(touch => touch is none) * 5 < @touches.size * 2
}

// An end hangs loose if it's a good share of the mark, and sticks out much more than the other.
fn is_loose_end(overhang: Int, other_overhang: Int, total: Int) -> Bool {
  overhang >= shortest_loose_end and overhang * 4 >= total and overhang > other_overhang * 2
}

spec fn is_break(from: Part?, to: Part?) -> Bool {
  from is some(one) and to is some(other) and not one.shares_skin_with(other)
}

fn leaves_skin(touches: [Part?]) -> Bool {
  claim result
    == (touches.has(none) or (any i in 1..touches.size { is_break(touches[i - 1], touches[i]) }))

  if touches.has(none) { return true }
  for i in 1..touches.size {
    if touches[i - 1] is some(from) and touches[i] is some(to) and not from.shares_skin_with(to) {
      return true
    }
  }

  false
}
