const tick = 0.01

// The radius of the circle through three hoofprints of a horse that's turning as hard as it can.
fn measured_radius(gait: Gait) -> F64 {
  var horse = Horse { place: Vector {}, gait }, prints = List<Vector>()
  for _ in 0..=20 {
    horse.advance(tick, Reins { heading: 9.0, gait }, horse.place.y)
    prints.push(horse.place)
  }

  (a, b) = (prints[10] - prints[0], prints[20] - prints[0])
  a.length() * b.length() * (b - a).length() / (2.0 * (a.x * b.y - a.y * b.x).abs())
}

test "the hoofprints of each faster gait make a wider circle" {
  expect Gait.all.map(gait => measured_radius(gait).round_to(1)) == [2.0, 4.5, 8.0, 16.0]
}

test "the horse goes through every gait between a trot and a charge" {
  var horse = Horse { place: Vector {}, gait: :trot }, gaits: List<Gait> = [:trot]
  for _ in 0..100 {
    horse.advance(tick, Reins { gait: :charge }, horse.place.y)
    if gaits.last() != horse.gait { gaits.push(horse.gait) }
  }

  expect gaits == [:trot, :canter, :gallop, :charge]
}

test "whatever the rider asks, the horse stays with the House and between the fences" {
  reins = Reins { heading: each(-9.0, 0.0, 0.4), gait: each(Gait.all) }
  var horse = Horse { place: Vector {} }, house_y = 0.0
  for _ in 0..3000 {
    house_y += trail.house_pace * tick
    horse.advance(tick, reins, house_y)
    expect (horse.place.y - house_y).abs() < tether + 4.0
    expect horse.place.x.abs() < trail.half_width
  }
}
