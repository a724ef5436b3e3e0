const tick = 0.01

// The radius of the circle through three hoofprints of a horse that's turning as hard as it can.
fn measured_radius(gait: Gait, is_in_mud: Bool = false) -> F64 {
  var horse = Horse { place: Vector {}, gait, is_in_mud }, prints = List<Vector>()
  for _ in 0..=20 {
    horse.advance(tick, Reins { heading: 9.0, gait }, horse.place.y, Course {})
    prints.push(horse.place)
  }

  (a, b) = (prints[10] - prints[0], prints[20] - prints[0])
  a.length() * b.length() * (b - a).length() / (2.0 * (a.x * b.y - a.y * b.x).abs())
}

test "the hoofprints of each faster gait make a wider circle" {
  expect Gait.all.map(gait => measured_radius(gait).round_to(1)) == [2.0, 4.5, 8.0, 16.0]
}

test "in Mud, each gait's circle of hoofprints is half as wide again" {
  radii = Gait.all.map(gait => measured_radius(gait, is_in_mud: true).round_to(2))
  expect radii == [3.0, 6.75, 12.0, 24.0]
}

// What a tracker would read from three hoofprints in a row: the speed over the last stretch, and
// the radius of the bend that led into it.
fn speed_and_radius(prints: [Vector]) -> (F64, F64) {
  (first, second) = (prints[1] - prints[0], prints[2] - prints[1])
  bend = (second.x.atan2(second.y) - first.x.atan2(first.y)).abs()
  (second.length() / tick, second.length() / bend)
}

test "while the horse changes gait, its hoofprints bend as widely as its real speed demands" {
  (gait, asked, direction) = (each(Gait.all), each(Gait.all), each(-1.0, 1.0))

  // A horse that's out of its tether has its gait chosen for it.
  lead = each(0.0, -20.0, 20.0)
  var horse = Horse { place: Vector {}, heading: -0.9 * direction, gait }, prints = List<Vector>()
  for _ in 0..55 {
    horse.advance(
      tick,
      Reins { heading: 9.0 * direction, gait: asked },
      horse.place.y - lead,
      Course {},
    )
    prints.push(horse.place)
  }

  for at in 0..prints.size - 2 {
    (speed, radius) = speed_and_radius(prints[at..at + 3])
    expect [(5.0, 2.0), (7.5, 4.5), (10.0, 8.0), (14.5, 16.0)].has(
      (speed.round_to(2), radius.round_to(2))
    )
  }
}

test "the horse goes through every gait between a trot and a charge" {
  var horse = Horse { place: Vector {}, gait: :trot }, gaits: List<Gait> = [:trot]
  for _ in 0..100 {
    horse.advance(tick, Reins { gait: :charge }, horse.place.y, Course {})
    if gaits.last() != horse.gait { gaits.push(horse.gait) }
  }

  expect gaits == [:trot, :canter, :gallop, :charge]
}

test "a charging horse takes nearly half a second to come down to a trot" {
  var horse = Horse { place: Vector {}, gait: :charge, seconds_in_gait: 9.0 }, gaits = List<Gait>()
  for _ in 0..50 {
    horse.advance(tick, Reins { gait: :trot }, horse.place.y, Course {})
    gaits.push(horse.gait)
  }

  expect [0, 20, 24, 42, 48].map(at => gaits[at]) == [:gallop, :gallop, :canter, :canter, :trot]
}

test "whatever the rider asks, the horse stays with the House and between the fences" {
  reins = Reins { heading: each(-9.0, 0.0, 0.4), gait: each(Gait.all) }
  var horse = Horse { place: Vector {}, is_in_mud: each(false, true) }, house_y = 0.0
  for _ in 0..3000 {
    house_y += trail.house_pace * tick
    horse.advance(tick, reins, house_y, Course {})
    expect (horse.place.y - house_y).abs() < tether + 4.0
    expect horse.place.x.abs() < trail.half_width
  }
}
