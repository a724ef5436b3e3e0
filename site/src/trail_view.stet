// The canvas, which fills the window.
import browser
import ./camera { Camera }
import ./game
import ./paint/scene { paint_scene }

pub view TrailView() {
  <canvas
    role="img"
    aria-label="The House, riding along the trail"
    on.mount={await animate(element)}
  ></canvas>
}

fn animate(canvas: HTMLCanvasElement) {
  pen = canvas.get_context("2d") else return
  loop {
    (width, height) = Window.size()
    camera = Camera {
      width: F64(max(width, 1)),
      height: F64(max(height, 1)),
      house_y: game.ride.house_y,
    }

    density = min(window.device_pixel_ratio, 2.0)
    resize(
      canvas,
      (camera.width * density).to_int_clamped(),
      (camera.height * density).to_int_clamped(),
    )
    pen.set_transform(density, 0, 0, density, 0, 0)
    paint_scene(pen, camera, game.ride)
    _ = await Window.next_frame()
  }
}

// Setting a canvas's size is costly even when it's the same.
fn resize(canvas: HTMLCanvasElement, width: Int, height: Int) {
  if canvas.width != width { canvas.width = width }
  if canvas.height != height { canvas.height = height }
}
