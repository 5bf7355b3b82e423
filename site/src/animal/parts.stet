// The parts of the buffalo. One with a greater depth is nearer to the child, and covers the others.
import json { Json }

pub table Part   | label: Str      | depth: Int {
  far_hind_leg   | "far back leg"  | 1
  far_front_leg  | "far front leg" | 2
  tail           | "tail"          | 3
  body           | "body"          | 4
  near_hind_leg  | "back leg"      | 5
  near_front_leg | "front leg"     | 6
  left_ear       | "left ear"      | 7
  right_ear      | "right ear"     | 8
  left_horn      | "left horn"     | 9
  right_horn     | "right horn"    | 10
  head           | "head"          | 11
}

pub Part is Json

pub fn Part.is_far_leg(self) -> Bool { self is :far_hind_leg | :far_front_leg }

pub fn Part.is_near_leg(self) -> Bool { self is :near_hind_leg | :near_front_leg }

// The head hides the neck and swings in front of the body, so no skin is seen to join those two.
pub table grows_from(part: Part) -> Part? {
  :body or :head => none
  :left_ear or :right_ear or :left_horn or :right_horn => Part.head
  else           => Part.body
}

// Whether a line can go straight from one part to the other without leaving the skin.
pub fn Part.shares_skin_with(self, other: Part) -> Bool {
  self == other or grows_from(self) == other or grows_from(other) == self
}
