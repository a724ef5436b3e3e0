// The dotted guide, which shows the player how tightly the horse can turn.
import ./controls { sharpest_heading }
import ./horse { Horse }
import ./trail { Course, half_width, rock_count }
import ./vector { Vector, rightward_of }

// Even on the guide's longest arm, this many pieces are each under 20 centimeters.
const guide_pieces = 180

// This is the path that the horse would take if it turned as hard as its gait allows. It ends where
// no control would turn it further, or where a fence or an island would push it aside.
pub fn tightest_turn(horse: Horse, direction: F64, course: Course) -> List<Vector> {
  // After the horse's own place, no point is beyond a fence, or across an island from the last.
  claim every at in 1..result.size {
    result[at].x.abs() < half_width and every index in 0..rock_count {
      course.keeps_to_branch(result[at - 1].x, result[at].x, result[at].y, index)
    }
  }

  radius = direction * horse.turning_radius()
  center = horse.place + rightward_of(horse.heading) * radius
  turn = direction * sharpest_heading - horse.heading
  var path: List<Vector> = [horse.place]
  for piece in 1..=guide_pieces {
    place = center - rightward_of(horse.heading + turn * F64(piece) / F64(guide_pieces)) * radius
    if course.move_across(path[piece - 1].x, place.x, place.y) != place.x { break }
    path.push(place)
  }

  path
}
