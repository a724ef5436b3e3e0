// Paints one frame, from the back to the front.
import browser
import ../camera { Camera }
import ../ride { Ride }
import ./ground { paint_fork, paint_ground }
import ./pen { Pen }
import ./scenery { paint_countryside, paint_rock }
import ./sky { paint_daylight, paint_sky }

pub fn paint_scene(pen: Pen, camera: Camera, ride: Ride) {
  paint_sky(pen, camera)
  paint_ground(pen, camera)
  for division in ride.divisions { paint_fork(pen, camera, division.rock) }
  paint_countryside(pen, camera)
  paint_rock(pen, camera, ride.divisions[ride.current()].rock)
  paint_daylight(pen, camera)
}
