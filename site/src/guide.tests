import random
import ./controls { reins_toward }
import ./horse { Gait, Reins }

test "the dotted guide is the path that the horse really takes, at each gait" {
  (gait, direction) = (each(Gait.all), each(-1.0, 1.0))
  var horse = Horse {
    place: Vector {},
    heading: each(0.0, 0.3),
    gait,
    is_in_mud: each(false, true),
  }

  guide = tightest_turn(horse, direction, Course {})
  var prints: List<Vector> = [horse.place]
  for _ in 0..1000 {
    horse.advance(0.002, Reins { heading: 9.0 * direction, gait }, horse.place.y, Course {})
    prints.push(horse.place)
  }

  expect guide.all(dot => prints.any(print => (print - dot).length() < 0.05))
}

fn tip_of(path: [Vector]) -> Vector { path.last() else panic("a path starts at the horse") }

test "at a gallop in the open, each arm ends 5.2 meters ahead and 1.9 to the side" {
  direction = each(-1.0, 1.0)
  tip = tip_of(tightest_turn(Horse { place: Vector { y: 100.0 } }, direction, Course {}))
  expect (tip.x.round_to(1), tip.y.round_to(1)) == (1.9 * direction, 105.2)
}

test "in Mud, each arm of the guide ends 7.7 meters ahead and 2.8 to the side" {
  direction = each(-1.0, 1.0)
  tip = tip_of(
    tightest_turn(Horse { place: Vector { y: 100.0 }, is_in_mud: true }, direction, Course {})
  )
  expect (tip.x.round_to(1), tip.y.round_to(1)) == (2.8 * direction, 107.7)
}

test "along the left fence, only the arm that leads away from it is left" {
  horse = Horse { place: Vector { x: -12.3, y: 100.0 } }
  expect tightest_turn(horse, -1.0, Course {}) == [horse.place]
  expect tip_of(tightest_turn(horse, 1.0, Course {})).x.round_to(1) == -10.4
}

test "beside an island, the arm toward it stops short, even where the circle would come out again" {
  side = each(-1.0, 1.0)
  horse = Horse { place: Vector { x: 4.0 * side, y: 257.0 } }
  expect tip_of(tightest_turn(horse, -side, Course {})).x.is_near(3.3 * side, 0.05)

  // This circle cuts across the island's thin tip.
  crossing = Horse { place: Vector { x: side, y: 245.0 }, heading: -0.5 * side, gait: :charge }
  expect tightest_turn(crossing, -side, Course {}).all(dot => dot.x * side > 0.0)
}

// The hoofprints of a horse that the pointer leads hard to one side, until it turns no further.
fn hoofprints_of_turn(horse: Horse, direction: F64, course: Course) -> List<Vector> {
  far_aside = reins_toward(horse, horse.place + Vector { x: 1000.0 * direction })
  var ridden = horse, prints: List<Vector> = [horse.place]
  while ridden.heading != far_aside.heading {
    ridden.advance(0.001, Reins { ..far_aside, gait: horse.gait }, ridden.place.y, course)
    prints.push(ridden.place)
  }

  prints
}

// A horse's middle keeps 0.7 meters from a fence, and from an island at its widest.
fn is_about_to_brush(place: Vector, line: F64) -> Bool {
  share = trail.island_share(place.y + 0.2)
  place.x.abs() > 12.1 or (share > 0.0 and (place.x - line).abs() < 3.3 * share + 0.2)
}

test "anywhere round a rock, the guide goes just as far as the horse can follow it" (seed: Int) {
  var rng = random.new(seed)
  (x, y) = (26.0 * rng.float() - 13.0, 225.0 + 55.0 * rng.float())
  line = each(0.0, 3.0)
  course = Course { lines: [line; 7] }
  place = Vector { x: course.move_across(x, x, y), y }
  (gait, is_in_mud) = (each(Gait.all), each(false, true))
  horse = Horse { place, heading: 1.4 * rng.float() - 0.7, gait, is_in_mud }
  direction = each(-1.0, 1.0)
  guide = tightest_turn(horse, direction, course)
  expect guide.all(
    dot => dot.x.abs() < 13.0 and (dot.x - line).abs() >= 2.6 * trail.island_share(dot.y)
  )
  prints = hoofprints_of_turn(horse, direction, course)
  expect guide.all(dot => prints.any(print => (print - dot).length() < 0.03))
  expect is_about_to_brush(tip_of(guide), line) or (tip_of(guide) - tip_of(prints)).length() < 0.03
}
