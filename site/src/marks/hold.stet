// What holds a mark to the buffalo, for each kind of attachment.
import ../animal/parts { Part }
import ../animal/pose { Pose }
import ../animal/routine { Frame }
import ../geometry { Axes }
import ./attachment { Contact, Kind, choose }
import ./bird { Bird }
import ./contact { lowest }
import ./hanging { Hanging, Tie, front_of_cord }
import ./mark { Mark }
import ./paint { Paint, Pin, owners, seated_owners }
import ./stroke { Stroke }

pub type Hold = skin(Paint) | dangle(Hanging) | cord(Hanging) | bird(Bird) | scenery

pub fn Hold.new(mark: Mark, contact: Contact) -> Hold {
  (stroke, pose) = (mark.stroke, Pose.on(mark.frame))
  touches = contact.touches
  match choose(contact) {
    :skin => :skin(paint_for(mark.frame, stroke, contact))
    :dangle(at) => :dangle(Hanging.dangle(stroke, tie(mark, touches, at), pose))
    :cord(from, to) => {
      (start, end) = (tie(mark, touches, from), tie(mark, touches, to))
      :cord(Hanging.cord(stroke, start, end, front: front_of_cord(touches, from, to)))
    }
    :bird => :bird(Bird(lowest(stroke), pose))
    :scenery => :scenery
  }
}

pub fn paint_for(frame: Frame, stroke: Stroke, contact: Contact) -> Paint {
  touches = contact.touches
  parts = if contact.seat is some(seat) { seated_owners(touches, seat) } else { owners(touches) }
  Paint(frame, stroke.dots, parts)
}

fn tie(mark: Mark, touches: [Part?], dot: Int) -> Tie {
  part = touches[dot] else panic("a mark is only tied where it touches")
  Tie { dot, pin: Pin(part, mark.stroke.dots[dot].point(), Pose.on(mark.frame)) }
}

pub fn Hold.kind(self) -> Kind {
  match self {
    :skin(_) => :skin
    :dangle(_) => :dangle
    :cord(_) => :cord
    :bird(_) => :bird
    :scenery => :scenery
  }
}

// Where one dot is now, and how the mark is turned there.
pub fn Hold.axes_at(self, mark: Mark, dot: Int, pose: Pose) -> Axes {
  drawn = mark.stroke.dots[dot].point()
  match self {
    :skin(paint) => paint.pins[dot].skin(pose)
    :dangle(hanging) | :cord(hanging) => hanging.axes_at(dot)
    :bird(bird) => Axes { origin: drawn + bird.shift() }
    :scenery => Axes { origin: drawn }
  }
}
