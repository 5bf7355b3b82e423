// The mice, pens and fingers that are over the scene.
import ./geometry { Point }

// `at` is in the window's pixels, since the scene can move or grow under a pointer that's still.
pub data Pointer { id: Int, at: Point, is_finger: Bool, is_pressing: Bool }

// The one that was heard from last is at the end.
pub type Pointers { over: List<Pointer> = [] }

pub fn Pointers.new() -> Pointers { Pointers {} }

pub fn Pointers.follow(edit self, pointer: Pointer) {
  @forget(pointer.id)
  @over.push(pointer)
}

pub fn Pointers.forget(edit self, id: Int) { @over.retain(pointer => pointer.id != id) }

// Where a mouse or a pen is pointing, while nothing is pressed.
pub fn Pointers.aim(self) -> Point? {
  claim (result is not none)
    == ((every pointer in @over { not pointer.is_pressing })
      and (any pointer in @over { not pointer.is_finger }))
  claim if result is some(at) {
    any pointer in @over { not pointer.is_finger and identical(pointer.at, at) }
  }

  if @over.any(pointer => pointer.is_pressing) { return none }
  @over.last_where(pointer => not pointer.is_finger)?.at
}
