// Everything that stands still: the fences, the trees, the sheep and the rocks.
import browser
import ../camera { Camera, Spot }
import ../division { Side }
import ../trail { half_width }
import ../vector { Vector }
import ./ground { rows_in_view }
import ./pen {
  Pen, block, color_of, disc, drawn_at, ink, line, oval, paper, polygon, scatter, shadow, write,
}

const wood = "#8a6540"
const post_spacing = 4.0

// Things grow from nothing as they come over the horizon, so that they don't pop into view.
fn rising_spot(camera: Camera, place: Vector) -> Spot {
  spot = camera.spot(place)
  Spot { ..spot, scale: spot.scale * ((camera.furthest() - place.y) / 70.0).clamp(0.0, 1.0) }
}

pub fn paint_countryside(pen: Pen, camera: Camera) {
  for row in rows_in_view(camera, 1.3) {
    direction = if row % 2 == 0 { -1.0 } else { 1.0 }
    x = direction * (half_width + 3.5 + 50.0 * scatter(row, 3).powi(2))
    kind = scatter(row, 4)
    drawn_at(pen, rising_spot(camera, Vector { x, y: F64(row) * 1.3 }), () => {
      if kind < 0.34 {
        paint_tree(pen, 0.8 + 1.5 * kind)
      } else if kind < 0.5 {
        paint_sheep(pen)
      } else {
        paint_flowers(pen, row)
      }
    })
  }

  for row in rows_in_view(camera, post_spacing) {
    for side in Side.all { paint_fence(pen, camera, side, F64(row) * post_spacing) }
  }
}

// Paints a post, with a pennant in its side's color, and the rail that leads up to it.
fn paint_fence(pen: Pen, camera: Camera, side: Side, y: F64) {
  x = side.direction * (half_width + 0.5)
  post = rising_spot(camera, Vector { x, y })
  nearer = rising_spot(camera, Vector { x, y: y - post_spacing })
  drawn_at(pen, post, () => {
    block(pen, wood, -0.1, -2.0, 0.2, 2.0)
    polygon(pen, color_of(side), [(0.0, -2.0), (side.direction * 0.95, -1.7), (0.0, -1.4)])
  })

  rail = [(post.x, post.y - post.scale), (nearer.x, nearer.y - nearer.scale)]
  line(pen, "#a67f55", 0.14 * nearer.scale, rail)
}

fn paint_tree(pen: Pen, size: F64) {
  pen.scale(size, size)
  oval(pen, shadow, 0.2, 0.0, 1.9, 0.6)
  block(pen, wood, -0.25, -2.2, 0.5, 2.2)
  disc(pen, "#3f7d43", -1.0, -2.7, 1.2)
  disc(pen, "#3f7d43", 1.0, -2.7, 1.2)
  disc(pen, "#4f924b", 0.0, -3.6, 1.5)
  disc(pen, "#66a656", -0.4, -4.0, 0.8)
}

fn paint_sheep(pen: Pen) {
  oval(pen, shadow, 0.0, 0.0, 0.9, 0.25)
  line(pen, ink, 0.13, [(-0.35, 0.0), (-0.35, -0.6), (0.35, -0.6), (0.35, 0.0)])
  for x in [-0.4, 0.0, 0.4] { disc(pen, "#fffdf4", x, -0.75, 0.46) }
  oval(pen, ink, 0.8, -0.9, 0.26, 0.2)
}

fn paint_flowers(pen: Pen, row: Int) {
  for index in 0..4 {
    (x, y) = (scatter(row, 5 + index) * 2.4 - 1.2, scatter(row, 9 + index) * 0.5)
    disc(pen, if row % 3 == 0 { "#ffe16b" } else { paper }, x, y, 0.13)
  }
}

pub fn paint_rock(pen: Pen, camera: Camera, rock: Vector) {
  drawn_at(pen, rising_spot(camera, rock), () => {
    // A rock that the House has passed fades, so that it doesn't hide anyone.
    pen.global_alpha = (1.0 - (camera.house_y - rock.y) / 14.0).clamp(0.3, 1.0)
    oval(pen, shadow, 0.3, 0.2, 2.9, 0.9)
    block(pen, wood, -0.16, -7.6, 0.32, 4.0)
    for side in Side.all { paint_signboard(pen, side) }
    polygon(pen, "#8b8984", [
      (-2.4, 0.2), (-2.1, -2.4), (-0.9, -4.5), (0.8, -4.7), (2.0, -2.8), (2.4, 0.2), (0.3, 0.8),
    ])
    polygon(pen, "#aeaba2", [(-2.4, 0.2), (-2.1, -2.4), (-0.9, -4.5), (0.1, -2.9), (-0.6, 0.6)])
    polygon(pen, "#c6c2b6", [(-0.9, -4.5), (0.8, -4.7), (1.2, -3.5), (0.1, -2.9)])
    oval(pen, "#5f9647", 1.4, 0.3, 0.9, 0.45)
  })
}

fn paint_signboard(pen: Pen, side: Side) {
  arrow = [(0.1, -7.3), (3.6, -7.3), (4.6, -6.4), (3.6, -5.5), (0.1, -5.5)]
  polygon(pen, color_of(side), arrow.map(((x, y)) => (side.direction * x, y)))
  write(pen, paper, side.label.upper_ascii(), side.direction * 2.05, -6.35, 1.3)
}
