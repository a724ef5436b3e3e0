// The view from above and behind the House. It turns places on the ground into pixels, and back.
import ./trail
import ./vector { Vector }

// How far behind the House's middle the camera flies, and how far ahead of it the ground ends.
const setback = 44.0
pub const view_distance = 150.0

// Sizes are in CSS pixels.
pub data Camera { width: F64, height: F64, house_y: F64 }

// A point on the screen. `scale` is how many pixels make a meter there.
pub data Spot { x: F64, y: F64, scale: F64 }

pub fn Camera.horizon(self) -> F64 {
  @height * (if @width < @height { 0.3 } else { 0.2 })
}

// `up` is a height above the ground.
pub fn Camera.spot(self, place: Vector, up: F64 = 0.0) -> Spot {
  shrink = setback / (setback + place.y - @house_y)
  scale = @house_scale() * shrink
  ground = @house_row() + (shrink - 1.0) * @depth()
  Spot { x: @width / 2.0 + place.x * scale, y: ground - up * scale, scale }
}

// The place on the ground that shows at a pixel. The sky counts as the horizon.
pub fn Camera.place_at(self, x: F64, y: F64) -> Vector {
  shrink = 1.0 + (max(y, @horizon()) - @house_row()) / @depth()
  Vector {
    x: (x - @width / 2.0) / (@house_scale() * shrink),
    y: @house_y + setback / shrink - setback,
  }
}

// How far along the trail the bottom of the screen is, and the horizon.
pub fn Camera.nearest(self) -> F64 { @place_at(0.0, @height).y }
pub fn Camera.furthest(self) -> F64 { @house_y + view_distance }

fn Camera.house_row(self) -> F64 { @height * 0.62 }

fn Camera.house_scale(self) -> F64 { min(@width / (2.4 * trail.half_width), @height / 28.0) }

// The pixels from the House's row up to the vanishing point, which is a little above the horizon.
fn Camera.depth(self) -> F64 {
  (@house_row() - @horizon()) * (setback + view_distance) / view_distance
}

test "a place is found again from its pixel, and the ground ends at the horizon" {
  camera = Camera { width: each(390.0, 1280.0), height: 800.0, house_y: 500.0 }
  place = Vector { x: -7.0, y: each(490.0, 500.0, 560.0) }
  spot = camera.spot(place)
  expect spot.x < camera.width / 2.0
  expect (camera.place_at(spot.x, spot.y) - place).length() < 1e-6
  expect camera.spot(Vector { y: camera.furthest() }).y.is_near(camera.horizon(), 1e-6)
}
