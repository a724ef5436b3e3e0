// The canvas, which fills the window.
import browser
import ./camera { Camera, camera_on }
import ./game
import ./input
import ./paint/scene { paint_scene }

const title_card_width = 440.0

pub view TrailView() {
  <canvas
    id="trail"
    tabindex="-1"
    role="img"
    aria-label="The House, riding along the trail"
    on.mount={await animate(element)}
    on.pointerdown={input.pointer_down(event)}
    on.pointermove={input.pointer_move(event)}
    on.pointerup={input.pointer_up(event)}
    on.pointercancel={input.pointer_up(event)}
  ></canvas>
}

fn animate(canvas: HTMLCanvasElement) {
  pen = canvas.get_context("2d") else return
  loop {
    camera = camera_on(game.ride)
    density = min(window.device_pixel_ratio, 2.0)
    (width, height) = (camera.width * density, camera.height * density)
    resize(canvas, width.to_int_clamped(), height.to_int_clamped())
    pen.set_transform(density, 0, 0, density, 0, 0)
    paint_scene(pen, clear_of_title(camera), game.ride, input.lure(game.ride))
    _ = await Window.next_frame()
  }
}

// In a wide window the title card is on the left, so the trail moves over to stay in sight.
fn clear_of_title(camera: Camera) -> Camera {
  if game.phase != :title or camera.width < camera.height { return camera }
  Camera { ..camera, width: camera.width + title_card_width }
}

// Setting a canvas's size is costly even when it's the same.
fn resize(canvas: HTMLCanvasElement, width: Int, height: Int) {
  if canvas.width != width { canvas.width = width }
  if canvas.height != height { canvas.height = height }
}
