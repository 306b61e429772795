// The canvas that fills the window, and the loop that keeps the game and its picture moving.
import browser
import ./brush { Brush }
import ./controls
import ./play
import ./scene/scene { Scene }

// The water is soft enough that more pixels than this would only cost frames.
const most_pixels = 2_400_000.0

pub view Underwater() {
  <canvas
    class="underwater"
    role="img"
    aria-label="The river, under water"
    on.pointerdown={controls.press_pointer(event)}
    on.pointermove={controls.move_pointer(event)}
    on.pointerup={controls.release_pointer(event)}
    on.pointercancel={controls.release_pointer(event)}
    on.mount={await animate(element)}
  ></canvas>
}

fn animate(canvas: HTMLCanvasElement) {
  // The last game's canvas may have gone in the middle of a drag.
  controls.let_go()

  pen = canvas.get_context("2d") else return
  var picture = Scene()
  var last_frame = await Window.next_frame()
  loop {
    now = await Window.next_frame()

    // A hidden tab gets no frames, so a long gap counts as a short one.
    seconds = if play.is_paused { 0.0 } else { min(now - last_frame, 500.0) / 1000.0 }
    last_frame = now
    play.advance(seconds)
    picture.follow(play.run, seconds)
    (width, height) = fit_window(canvas)
    picture.paint(Brush { pen }, width, height, play.run)
  }
}

// Returns the canvas's size, in its own pixels.
fn fit_window(canvas: HTMLCanvasElement) -> (F64, F64) {
  (across, down) = Window.size()
  density = min(window.device_pixel_ratio, (most_pixels / F64(max(1, across * down))).sqrt())
  width = (F64(across) * density).to_int_clamped(1, 8000)
  height = (F64(down) * density).to_int_clamped(1, 8000)
  if canvas.width != width { canvas.width = width }
  if canvas.height != height { canvas.height = height }
  (F64(width), F64(height))
}
