// Strokes, marks and outfits that are made without the page, and paths that several tests draw.
import json
import ../animal/pose { Pose }
import ../animal/routine { Frame }
import ../geometry { Bounds, Point, point }
import ../marks/ink { Ink }
import ../marks/inking { inks }
import ../marks/layers { Piece, back_to_front }
import ../marks/mark { Mark }
import ../marks/old_saves { brought_up_to_date }
import ../marks/outfit { Outcome, Outfit }
import ../marks/rope { Air }
import ../marks/shapes { ring }
import ../marks/stroke { Crayon, Dot, Stroke }
import ../marks/worn { Worn }

pub const calm = Air { wind: 0, drag: 4 }
pub const breeze = Air { wind: -200, drag: 1 }

// A closed hat that sits on the head.
pub const party_hat = [point(690, 205), point(728, 100), point(766, 205), point(690, 205)]

// A crown that sits on the head, and its three points.
pub const spikes = [point(685, 140), point(728, 130), point(771, 140)]

pub const crown = [
  point(690, 210), spikes[0], point(708, 170), spikes[1], point(748, 170), spikes[2],
  point(766, 210), point(690, 210),
]

// A line from the right horn, and a ring at its end.
pub const string = [point(890, 140), point(970, 140)]
pub const ball = ring(point(990, 140), 20)

// A frame round the whole buffalo, which makes a sky when it's poured into.
pub const sky_frame = box(point(110, 30), 850, 530)

pub fn box(corner: Point, width: F64, height: F64) -> List<Point> {
  corners = [point(0, 0), point(width, 0), point(width, height), point(0, height), point(0, 0)]
  corners.map(at => corner + at)
}

pub fn thin(path: [Point], crayon: Crayon = :red, poured: Crayon? = none) -> Stroke {
  Stroke { ..Stroke.through(crayon, :thin, path), poured }
}

pub fn medium(path: [Point], crayon: Crayon = :red) -> Stroke {
  Stroke.through(crayon, :medium, path)
}

pub fn wear(stroke: Stroke, frame: Frame = 0) -> Worn { Worn(Mark { frame, stroke }) }

// Each path is a mark of its own, on the first frame.
pub fn wearing(paths: [List<Point>]) -> Outfit {
  var outfit = Outfit()
  outfit.change_into(paths.map(path => Mark { frame: 0, stroke: thin(path) }))
  outfit
}

// Draws a thin red line on the first frame.
pub fn draw(edit outfit: Outfit, path: [Point]) -> Outcome { outfit.add(0, thin(path)) }

// The middle of each of the first mark's strokes, once everything has come to rest on a frame.
pub fn settle_on(edit outfit: Outfit, frame: Frame) -> List<Point> {
  pose = Pose.on(frame)
  for _ in 0..60 { outfit.ride(0.1, pose, calm) }
  inks(outfit.worn[0], pose).map(ink => Bounds.around(ink.points).center())
}

// The marks of an outfit, once they've been saved and opened again.
pub fn reloaded(outfit: Outfit) -> Outfit {
  var opened = Outfit()
  opened.change_into(json.decode<List<Mark>>(json.encode(outfit.marks())).map(brought_up_to_date))
  opened
}

pub fn inks_in(pieces: [Piece]) -> List<Ink> {
  pieces.filter_map(piece => if piece is :ink(marked) { some(marked.ink) } else { none })
}

// A mark's inks from back to front, in a picture that has no other marks.
pub fn shown_alone(worn: Worn, pose: Pose) -> List<Ink> { inks_in(back_to_front([worn], pose)) }

// For comparing the dots of strokes that may be in any order.
pub fn in_order(points: [Point]) -> List<Dot> {
  points.map(Dot.near).sorted_by(dot => (dot.x, dot.y))
}
