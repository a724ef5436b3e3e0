// The view from above and behind the House. It turns places on the ground into pixels, and back.
//
// The ground curves away like the top of a hill. In true perspective, a view that was low enough
// to show the next rock would have the riders hiding one another.
import ./horse { tether }
import ./ride { Ride }
import ./trail
import ./vector { Vector }

// Over each stretch of this many meters, the ground draws e times nearer to the skyline.
const curve = 27.0
const view_distance = 130.0

// The size of something on the skyline, compared with its size beside the House, in a wide window.
const distant_size = 0.36

// Nobody drops further behind the House than this. A horse overshoots its tether a little.
const rear = tether + 3.0

// The gaits and the buttons cover this many pixels at the foot of the window. It has to match
// --foot-height in tools.css.
const covered_foot = 60.0
const coat_height = 1.4

// Sizes are in CSS pixels.
pub data Camera { width: F64, height: F64, house_y: F64 }

// A point on the screen. `scale` is how many pixels make a meter there.
pub data Spot { x: F64, y: F64, scale: F64 }

// The view of a ride on a canvas that fills the window. Both the drawing and the pointer go by it.
pub fn camera_on(ride: Ride) -> Camera {
  (width, height) = Window.size()
  Camera { width: F64(max(width, 1)), height: F64(max(height, 1)), house_y: ride.house_y }
}

// `up` is a height above the ground.
pub fn Camera.spot(self, place: Vector, up: F64 = 0.0) -> Spot {
  nearness = nearness_at(@house_y - place.y)
  scale = @scale_at(nearness)
  Spot { x: @width / 2.0 + place.x * scale, y: @skyline() + nearness * @drop() - up * scale, scale }
}

// The place on the ground that shows at a pixel. The sky counts as the horizon.
pub fn Camera.place_at(self, x: F64, y: F64) -> Vector {
  nearness = (max(y, @horizon()) - @skyline()) / @drop()
  Vector { x: (x - @width / 2.0) / @scale_at(nearness), y: @house_y - curve * nearness.ln() }
}

// How far along the trail the bottom of the screen is, and the horizon.
pub fn Camera.nearest(self) -> F64 { @place_at(0.0, @height).y }
pub fn Camera.furthest(self) -> F64 { @house_y + view_distance }

// The row where the ground ends, which is just below the skyline.
pub fn Camera.horizon(self) -> F64 { @spot(Vector { y: @furthest() }).y }

fn Camera.skyline(self) -> F64 {
  @height * (if @width < @height { 0.32 } else { 0.19 })
}

// This is 0 on the skyline, and 1 beside the House.
fn nearness_at(meters_behind: F64) -> F64 { (meters_behind / curve).exp() }

// The pixels from the skyline down to the middle of the House. A low window has fewer, to keep a
// rider at the rear above its foot, but even one that's all foot still gets a trail.
fn Camera.drop(self) -> F64 {
  lowest_hooves = @height - covered_foot + coat_height * @scale_at(nearness_at(rear))
  fitting = (lowest_hooves - @skyline()) / nearness_at(rear)
  min(@height * 0.6 - @skyline(), max(fitting, @height * 0.2))
}

// Things grow less quickly in a narrow window, to keep both fences in it as far back as the rear.
fn Camera.scale_at(self, nearness: F64) -> F64 {
  beside_house = min(@width / (2.4 * trail.half_width), @height / 32.0)
  fitting = (@width / (2.0 * trail.half_width) - beside_house) / (nearness_at(rear) - 1.0)
  beside_house + min((1.0 - distant_size) * beside_house, fitting) * (nearness - 1.0)
}

test "a place is found again from its pixel, and the ground ends at the horizon" {
  camera = Camera { width: each(390.0, 1280.0), height: 800.0, house_y: 500.0 }
  place = Vector { x: -7.0, y: each(490.0, 500.0, 560.0) }
  spot = camera.spot(place)
  expect spot.x < camera.width / 2.0
  expect (camera.place_at(spot.x, spot.y) - place).length() < 1e-6
  expect camera.spot(Vector { y: camera.furthest() }).y.is_near(camera.horizon(), 1e-6)
}
