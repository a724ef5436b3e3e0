// The view from above and behind the House. It turns places on the ground into pixels, and back.
//
// The ground curves away like the top of a hill. In true perspective, a view that was low enough
// to show the next rock would have the riders hiding one another.
import ./trail
import ./vector { Vector }

// Over each stretch of this many meters, the ground draws e times nearer to the skyline.
const curve = 27.0
const view_distance = 130.0

// The size of something on the skyline, compared with its size beside the House.
const distant_size = 0.36

// Sizes are in CSS pixels.
pub data Camera { width: F64, height: F64, house_y: F64 }

// A point on the screen. `scale` is how many pixels make a meter there.
pub data Spot { x: F64, y: F64, scale: F64 }

// `up` is a height above the ground.
pub fn Camera.spot(self, place: Vector, up: F64 = 0.0) -> Spot {
  nearness = ((@house_y - place.y) / curve).exp()
  scale = @scale_at(nearness)
  Spot { x: @width / 2.0 + place.x * scale, y: @skyline() + nearness * @drop() - up * scale, scale }
}

// The place on the ground that shows at a pixel. The sky counts as the horizon.
pub fn Camera.place_at(self, x: F64, y: F64) -> Vector {
  nearness = (max(y, @horizon()) - @skyline()) / @drop()
  Vector { x: (x - @width / 2.0) / @scale_at(nearness), y: @house_y - curve * nearness.ln() }
}

// How far along the trail the bottom of the screen is, and the horizon.
pub fn Camera.nearest(self) -> F64 { @place_at(0.0, @height).y }
pub fn Camera.furthest(self) -> F64 { @house_y + view_distance }

// The row where the ground ends, which is just below the skyline.
pub fn Camera.horizon(self) -> F64 { @spot(Vector { y: @furthest() }).y }

fn Camera.skyline(self) -> F64 {
  @height * (if @width < @height { 0.32 } else { 0.19 })
}

// The pixels from the skyline down to the middle of the House.
fn Camera.drop(self) -> F64 { @height * 0.6 - @skyline() }

fn Camera.scale_at(self, nearness: F64) -> F64 {
  beside_house = min(@width / (2.4 * trail.half_width), @height / 32.0)
  beside_house * (distant_size + (1.0 - distant_size) * nearness)
}

test "a place is found again from its pixel, and the ground ends at the horizon" {
  camera = Camera { width: each(390.0, 1280.0), height: 800.0, house_y: 500.0 }
  place = Vector { x: -7.0, y: each(490.0, 500.0, 560.0) }
  spot = camera.spot(place)
  expect spot.x < camera.width / 2.0
  expect (camera.place_at(spot.x, spot.y) - place).length() < 1e-6
  expect camera.spot(Vector { y: camera.furthest() }).y.is_near(camera.horizon(), 1e-6)
}
