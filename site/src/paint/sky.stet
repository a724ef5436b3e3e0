// The sky, which goes from dawn to dusk over the day's ride.
import browser
import math { pi }
import ../camera { Camera, Spot }
import ../trail
import ./pen { Pen, Point, block, disc, drawn_at, line, polygon, scatter }

data Color { red: F64, green: F64, blue: F64 }
Color is vector

fn rgb(red: F64, green: F64, blue: F64) -> Color { Color { red, green, blue } }

// Each has a color for dawn, the morning, the afternoon and dusk.
const zenith = [rgb(132, 170, 216), rgb(104, 178, 236), rgb(110, 172, 226), rgb(92, 80, 150)]
const haze = [rgb(255, 218, 176), rgb(216, 238, 246), rgb(240, 236, 208), rgb(255, 164, 104)]
const far_hills = [rgb(164, 164, 190), rgb(140, 180, 190), rgb(146, 174, 176), rgb(136, 100, 136)]

fn share_of_day(camera: Camera) -> F64 {
  min(1.0, camera.house_y / trail.rock_at(trail.rock_count - 1))
}

fn color_now(colors: [Color], camera: Camera, opacity: F64 = 1.0) -> Text {
  position = share_of_day(camera) * F64(colors.size - 1)
  index = position.to_int_clamped(0, colors.size - 2)
  color = colors[index] + (colors[index + 1] - colors[index]) * (position - F64(index))
  "rgb({color.red.round()} {color.green.round()} {color.blue.round()} / {opacity.to_fixed(3)})"
}

pub fn paint_sky(pen: Pen, camera: Camera) {
  sky = pen.create_linear_gradient(0, 0, 0, camera.horizon())
  sky.add_color_stop(0, color_now(zenith, camera))
  sky.add_color_stop(0.85, color_now(haze, camera))
  pen.fill_style = sky
  pen.fill_rect(0, 0, camera.width, camera.horizon())
  paint_sun(pen, camera)
  for index in 0..6 { paint_cloud(pen, camera, index) }
  paint_hills(pen, camera, color_now(far_hills, camera), 0.26, 130.0)
  paint_hills(pen, camera, "#86aa78", 0.12, 83.0)
}

fn paint_sun(pen: Pen, camera: Camera) {
  x = camera.width * (0.38 + 0.24 * share_of_day(camera))
  y = camera.horizon() * (0.68 - 0.48 * (pi * share_of_day(camera)).sin())
  disc(pen, "rgb(255 244 200 / 0.3)", x, y, 40.0)
  disc(pen, "#fff4c4", x, y, 24.0)
}

fn paint_cloud(pen: Pen, camera: Camera, index: Int) {
  across = (F64(index) * 0.23 + camera.house_y / 3000.0).floor_mod(1.3) - 0.15
  y = camera.horizon() * (0.2 + 0.4 * scatter(index, 1))
  spot = Spot { x: camera.width * across, y, scale: 9.0 + 8.0 * scatter(index, 2) }
  drawn_at(pen, spot, () => {
    line(pen, "rgb(255 255 255 / 0.6)", 1.1, [
      (-2.4, 0.0), (2.4, 0.0), (1.0, 0.0), (0.6, -0.6), (-0.9, -0.6),
    ])
  })
}

// `height` is a share of the sky's, and `breadth` is roughly the pixels from a foot to a top.
fn paint_hills(pen: Pen, camera: Camera, color: Str, height: F64, breadth: F64) {
  foot = camera.horizon() + 1.0
  var outline: List<Point> = [(camera.width, foot), (0.0, foot)]
  for step in 0..=80 {
    x = camera.width * F64(step) / 80.0
    rise = 0.7 + 0.35 * (x / breadth).sin() + 0.2 * (2.3 * x / breadth + 1.0).sin()
    outline.push((x, foot * (1.0 - height * rise)))
  }

  polygon(pen, color, outline)
}

// This goes over the whole scene, and tints it at either end of the day.
pub fn paint_daylight(pen: Pen, camera: Camera) {
  lowness = (2.0 * share_of_day(camera) - 0.85).powi(2)
  pen.global_composite_operation = :multiply
  block(
    pen,
    color_now(haze, camera, opacity: 0.26 * lowness),
    0.0,
    0.0,
    camera.width,
    camera.height,
  )
  pen.global_composite_operation = :source_over
}
