// The canvas, and the loop that keeps it moving.
import browser
import ./animal/pose { Pose }
import ./animal/routine { act_on }
import ./camera { Camera }
import ./draw/halo
import ./draw/landscape
import ./draw/pen { Pen }
import ./draw/scene
import ./geometry { Point, point }
import ./hand
import ./marks/outfit { Outfit }
import ./playback
import ./playhead { Playhead }
import ./pointers { Pointer, Pointers }
import ./wardrobe

// A hidden tab gets no frames, and shouldn't leap ahead when it's shown again.
const longest_frame_ms = 100.0

var pointers = Pointers()

pub view Stage() {
  <canvas
    id="scene"
    role="img"
    class.erasing={hand.tool == :eraser}
    class.pouring={hand.tool == :bucket}
    aria-label="A buffalo, {act_on(playback.frame).doing}"
    on.mount={await animate(element)}
    on.pointerenter={follow(event)}
    on.pointerdown={
      follow(event)
      if event.button == 0 { hand.press(event.id, in_scene(event)) }
    }
    on.pointermove={
      follow(event)
      hand.move(event.id, in_scene(event))
    }
    on.pointerup={
      follow(event)
      hand.lift(event.id)
    }
    on.pointercancel={hand.lift(event.id)}
    on.pointerleave={
      @pointers.forget(event.id)
      hand.leave()
    }
  ></canvas>
}

// A button that's let go in another window, or after the page has gone, may never be reported.
task finish_on_leaving {
  loop {
    await Window.wait_for(["blur", "pagehide"])
    hand.finish()
  }
}

// A pointer that's dragged off the canvas draws along its edge.
fn in_scene(event: PointerEvent) -> Point {
  size = point(event.width, event.height)
  Camera { size }.to_scene(point(event.x, event.y).max(point(0, 0)).min(size))
}

// A press can outlast its gesture, as when a key ends a stroke, so this goes by the buttons.
fn follow(event: PointerEvent) {
  buttons = browser.event_of(event.handle)?.as<MouseEvent>()?.buttons
    else panic("it isn't a pointer's event")
  @pointers.follow(Pointer {
    id: event.id,
    at: point(event.client_x, event.client_y),
    is_finger: event.touch,
    is_pressing: buttons != 0,
  })
}

// The point of the scene that a mouse or a pen is now pointing at.
fn pointed_at(canvas: HTMLCanvasElement) -> Point? {
  aim = try @pointers.aim()
  box = canvas.get_bounding_client_rect()
  (pixel, size) = (aim - point(box.x, box.y), point(box.width, box.height))
  if pixel.max(point(0, 0)).min(size) == pixel { Camera { size }.to_scene(pixel) } else { none }
}

fn animate(canvas: HTMLCanvasElement) {
  pen = canvas.get_context("2d") else return
  var last_frame = await Window.next_frame()
  loop {
    now = await Window.next_frame()
    seconds = (now - last_frame).clamp(0.0, longest_frame_ms) / 1000.0
    last_frame = now
    hand.advance(seconds)
    show_next(pen, fit(canvas), seconds, pointed_at(canvas))
  }
}

// Draws the picture again with nothing lit, which lasts until the next frame.
pub fn show_unlit(canvas: HTMLCanvasElement) {
  pen = canvas.get_context("2d") else return
  show_next(pen, fit(canvas), 0.0, none)
}

fn show_next(pen: Pen, camera: Camera, seconds: F64, pointing: Point?) {
  // What's drawn is the playhead's pose, and the marks have been brought to that same pose.
  claim before scene.draw_buffalo(_, pose, _, _) {
    last Playhead.pose returned shown and identical(shown, pose)
  }

  claim before scene.draw_buffalo(_, pose, _, _) {
    last Outfit.ride(_, _, ridden, _) returned _ and identical(ridden, pose)
  }

  // The playhead doesn't move on between giving the pose and its being drawn.
  claim before Playhead.advance(_, _) { Playhead.pose never called }
  claim scene.draw_buffalo.calls.size == 1

  // What's lit is chosen in the pose that's drawn, and nothing is lit unless it's pointed at.
  claim before hand.about_to_take(_, pose) {
    last Playhead.pose returned shown and identical(shown, pose)
  }

  claim if pointing is none { halo.light never called }

  // No time passes during a stroke, but the marks still have to catch up with the pose.
  passed = if hand.is_busy() { 0.0 } else { seconds }
  playback.advance(passed)
  pose = playback.playhead.pose()
  wardrobe.ride(passed, pose)
  draw(pen, camera, pose)
  if pointing is some(at) and hand.about_to_take(at, pose) is some(worn) {
    halo.light(pen, camera, worn, pose)
  }
}

fn fit(canvas: HTMLCanvasElement) -> Camera {
  sharpness = min(window.device_pixel_ratio, 2.0)
  width = (F64(canvas.client_width) * sharpness).to_int_clamped(1, 8192)
  height = (F64(canvas.client_height) * sharpness).to_int_clamped(1, 8192)
  if canvas.width != width { canvas.width = width }
  if canvas.height != height { canvas.height = height }
  Camera { size: point(F64(width), F64(height)) }
}

fn draw(pen: Pen, camera: Camera, pose: Pose) {
  scene.aim(pen, camera)
  landscape.draw(pen, camera.in_view(), playback.playhead.walked())
  wet = hand.wet_strokes()
  watching = if wet.last() is some(stroke) { some(stroke.end()) } else { hand.hovering }
  scene.draw_buffalo(pen, pose, wardrobe.outfit, watching)
  for stroke in wet { scene.draw_stroke(pen, stroke) }
}
