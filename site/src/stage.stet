// The canvas, and the loop that keeps it moving.
import browser
import ./camera { Camera }
import ./draw/buffalo
import ./draw/face
import ./draw/landscape
import ./draw/pen { Pen }
import ./geometry { point }
import ./parts { Part }
import ./playback
import ./pose { Pose }
import ./routine { act_on }

// A hidden tab gets no frames, and shouldn't leap ahead when it's shown again.
const longest_frame_ms = 100.0

pub view Stage() {
  <canvas
    role="img"
    aria-label="A buffalo, {act_on(playback.frame).doing}"
    on.mount={await animate(element)}
  ></canvas>
}

fn animate(canvas: HTMLCanvasElement) {
  pen = canvas.get_context("2d") else return
  var last_frame = await Window.next_frame()
  loop {
    draw(pen, fit(canvas))
    now = await Window.next_frame()
    playback.advance((now - last_frame).clamp(0.0, longest_frame_ms) / 1000.0)
    last_frame = now
  }
}

fn fit(canvas: HTMLCanvasElement) -> Camera {
  sharpness = min(window.device_pixel_ratio, 2.0)
  width = (F64(canvas.client_width) * sharpness).to_int_clamped(1, 8192)
  height = (F64(canvas.client_height) * sharpness).to_int_clamped(1, 8192)
  if canvas.width != width { canvas.width = width }
  if canvas.height != height { canvas.height = height }
  Camera { size: point(F64(width), F64(height)) }
}

fn draw(pen: Pen, camera: Camera) {
  origin = camera.to_pixel(point(0, 0))
  pen.set_transform(camera.scale(), 0, 0, camera.scale(), origin.x, origin.y)
  pen.line_cap = :round
  pen.line_join = :round
  landscape.draw(pen, camera.in_view(), playback.walked())
  pose = Pose.at(playback.time)
  for part in Part.all { buffalo.draw(pen, part, pose.hide(part)) }
  face.draw(pen, pose.stance, none, 0)
}
