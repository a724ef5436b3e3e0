// Everything that lies flat: the fields, the trail and its forks.
import browser
import ../camera { Camera }
import ../division { Side }
import ../trail { Course, half_width, island_half_length, island_half_width, island_share }
import ../vector { Vector }
import ./pen { Pen, Point, block, oval, paper, polygon, scatter }

// Each side is chalked in its color for this many meters before a rock.
const lobby_length = 44.0

table chalk_of(side: Side) -> Str {
  :aye => "#6db4ff"
  :no  => "#f08a66"
}

// The numbers of the rows that are in view, furthest first, of things that are `spacing` apart.
pub fn rows_in_view(camera: Camera, spacing: F64) -> List<Int> {
  // Something tall can show although its foot is below the screen.
  first = ((camera.nearest() - 6.0) / spacing).floor().to_int_clamped()
  last = (camera.furthest() / spacing).floor().to_int_clamped()
  List.filled_by(last - first + 1, index => last - index)
}

pub fn paint_ground(pen: Pen, camera: Camera, course: Course) {
  block(pen, "#8dbb5c", 0.0, camera.horizon(), camera.width, camera.height)
  for row in rows_in_view(camera, 12.0) {
    paint_patch(pen, camera, "#84b355", -400.0, 400.0, F64(row) * 12.0, F64(row) * 12.0 + 6.0)
  }

  (near, far) = (camera.nearest(), camera.furthest())
  paint_patch(pen, camera, "#c5b276", -half_width - 0.7, half_width + 0.7, near, far)
  paint_patch(pen, camera, "#e6cf9c", -half_width, half_width, near, far)
  for row in rows_in_view(camera, 0.9) { paint_pebble(pen, camera, row) }
  for row in rows_in_view(camera, 5.0) {
    y = F64(row) * 5.0
    x = course.line_at(y)
    paint_patch(pen, camera, paper, x - 0.11, x + 0.11, y, y + 3.0)
  }
}

fn paint_pebble(pen: Pen, camera: Camera, row: Int) {
  spot = camera.spot(Vector { x: (scatter(row, 1) - 0.5) * 1.9 * half_width, y: F64(row) * 0.9 })
  size = spot.scale * (0.1 + 0.5 * scatter(row, 2).powi(3))
  oval(pen, "#d8bf8a", spot.x, spot.y, size, size * 0.45)
}

pub fn paint_fork(pen: Pen, camera: Camera, rock: Vector) {
  if rock.y - lobby_length > camera.furthest() or rock.y + island_half_length < camera.nearest() {
    return
  }

  pen.global_alpha = 0.17
  for side in Side.all {
    // The layers overlap, so the color deepens toward the rock.
    for layer in 1..=4 {
      start = rock.y - lobby_length * F64(layer) / 4.0
      paint_patch(pen, camera, chalk_of(side), rock.x, side.direction * half_width, start, rock.y)
    }
  }

  pen.global_alpha = 1.0
  paint_patch(pen, camera, paper, -half_width, half_width, rock.y - 0.3, rock.y + 0.3)
  paint_island(pen, camera, rock)
}

fn paint_island(pen: Pen, camera: Camera, rock: Vector) {
  var outline = List<Point>()
  for side in Side.all {
    for step in -12..=12 {
      y = rock.y + side.direction * island_half_length * F64(step) / 12.0
      outline.push(corner(camera, rock.x + side.direction * island_half_width * island_share(y), y))
    }
  }

  polygon(pen, "#7aab4e", outline)
}

fn paint_patch(pen: Pen, camera: Camera, color: Str, left: F64, right: F64, near: F64, far: F64) {
  corners = [(left, near), (right, near), (right, far), (left, far)]
  polygon(pen, color, corners.map(((x, y)) => corner(camera, x, y)))
}

// A corner that's out of view is brought to the edge, since one behind the camera has no pixel.
fn corner(camera: Camera, x: F64, y: F64) -> Point {
  spot = camera.spot(Vector { x, y: y.clamp(camera.nearest(), camera.furthest()) })
  (spot.x, spot.y)
}
