// A mark that the buffalo is wearing.
import ./attachment { Attachment, Kind, choose }
import ./bird { Bird }
import ./contact { lowest, measure }
import ./geometry { Point }
import ./hanging { Hanging }
import ./mark { Mark }
import ./paint { Paint, Pin, owners }
import ./parts { Part }
import ./pose { Pose }
import ./rope { Air }

pub type Hold = skin(Paint) | dangle(Hanging) | cord(Hanging) | bird(Bird) | scenery

fn Hold.kind(self) -> Kind {
  match self {
    :skin(_) => :skin
    :dangle(_) => :dangle
    :cord(_) => :cord
    :bird(_) => :bird
    :scenery => :scenery
  }
}

pub type Worn { pub readonly mark: Mark, pub readonly hold: Hold }
  // For as long as it's worn, a mark has the one kind of attachment that its touches chose.
  claim @hold.kind() == choose(measure(@mark.stroke, Pose.on(@mark.frame))).kind()
  claim if @hold is :skin(paint) {
    paint.frame == @mark.frame and paint.dots == @mark.stroke.dots
  }

pub fn Worn.new(mark: Mark) -> Worn {
  claim result.mark == mark

  (stroke, pose) = (mark.stroke, Pose.on(mark.frame))
  contact = measure(stroke, pose)
  touches = contact.touches
  hold: Hold = match choose(contact) {
    :skin => :skin(Paint(mark.frame, stroke.dots, owners(touches)))
    :dangle(at) => :dangle(Hanging.dangle(stroke, pin(mark, touches, at), pose))
    :cord(from, to) =>
      :cord(Hanging.cord(stroke, from, pin(mark, touches, from), to, pin(mark, touches, to)))
    :bird => :bird(Bird(lowest(stroke), pose))
    :scenery => :scenery
  }

  Worn { mark, hold }
}

fn pin(mark: Mark, touches: [Part?], dot: Int) -> Pin {
  part = touches[dot] else panic("a mark is only tied where it touches")
  Pin(part, mark.stroke.dots[dot].point(), Pose.on(mark.frame))
}

pub fn Worn.kind(self) -> Kind { @hold.kind() }

pub fn Worn.ride(edit self, seconds: F64, pose: Pose, air: Air) {
  match edit @hold {
    :dangle(hanging) | :cord(hanging) => hanging.swing(seconds, pose, air)
    :bird(bird) => bird.ride(seconds, pose)
    :skin(_) | :scenery => {}
  }
}

// Where each of the mark's dots is now.
pub fn Worn.points(self, pose: Pose) -> List<Point> {
  spec dots = @mark.stroke.dots

  // Whatever has happened since, a skin mark is just where it was drawn on its own frame.
  claim if @kind() == :skin and identical(pose, Pose.on(@mark.frame)) {
    result.size == dots.size and (every i in 0..dots.size { identical(result[i], dots[i].point()) })
  }

  // All of a bird's dots move by the same amount, so it can't tilt.
  claim if @hold is :bird(bird) {
    every i in 0..dots.size { identical(result[i], dots[i].point() + bird.shift()) }
  }

  match @hold {
    :skin(paint) => paint.points(pose)
    :dangle(hanging) | :cord(hanging) => hanging.points()
    :bird(bird) => @mark.stroke.dots.map(dot => dot.point() + bird.shift())
    :scenery => @mark.stroke.points()
  }
}
