// Paints one frame, from the back to the front.
import browser
import ../camera { Camera }
import ../house { Seat }
import ../ride { Ride }
import ../trail { rock_count }
import ../vector { Vector }
import ./figure { paint_member, paint_whip }
import ./ground { paint_fork, paint_ground }
import ./marks { paint_badges, paint_ground_marks }
import ./pen { Pen }
import ./scenery { paint_countryside, paint_rock }
import ./sky { paint_daylight, paint_sky }

// Something on the trail that can hide what's behind it.
type Standing = rock(Vector) | whip | member(Seat)

// `lure` is where the pointer is leading the horse, if it is.
pub fn paint_scene(pen: Pen, camera: Camera, ride: Ride, lure: Vector?) {
  paint_sky(pen, camera)
  paint_ground(pen, camera, ride.course)
  for index in 0..rock_count { paint_fork(pen, camera, ride.course.rock(index)) }
  paint_ground_marks(pen, camera, ride, lure)
  paint_countryside(pen, camera)
  for (_, standing) in furthest_first(camera, ride) {
    match standing {
      :rock(place) => paint_rock(pen, camera, place)
      :whip => paint_whip(pen, camera, ride.horse)
      :member(seat) => paint_member(pen, camera, ride.riders[seat])
    }
  }

  paint_daylight(pen, camera)
  paint_badges(pen, camera, ride)
}

fn furthest_first(camera: Camera, ride: Ride) -> List<(F64, Standing)> {
  var things = ride.riders.map(rider => (rider.place.y, Standing.member(rider.seat)))
  things.push((ride.horse.place.y, :whip))
  for index in 0..rock_count {
    rock = ride.course.rock(index)

    // The signpost is still in view well after the rock's foot has gone.
    if camera.nearest() - 20.0 < rock.y < camera.furthest() { things.push((rock.y, :rock(rock))) }
  }

  things.sorted_by(((y, _)) => -y)
}
