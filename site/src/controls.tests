import random { Rng }
import ./trail { Course }

const tick = 0.04

fn holding(codes: List<Text>) -> Reins { reins_for_keys(Set.of(codes)) }

expect holding([]) == Reins { heading: 0.0, gait: :gallop }
expect holding(["ArrowLeft", "KeyA", "KeyW"]) == Reins { heading: -0.55, gait: :charge }
expect holding(["KeyD", "ArrowDown"]) == Reins { heading: 0.55, gait: :trot }
expect holding(["ArrowLeft", "ArrowRight", "ArrowUp", "KeyS"]) == holding([])

test "C asks for a canter, unless just one of the other paces is asked for" {
  (up, down) = (each("ArrowUp", "KeyW"), each("ArrowDown", "KeyS"))
  expect holding(["KeyC"]) == Reins { heading: 0.0, gait: :canter }
  expect holding(["KeyC", "KeyA"]) == Reins { heading: -0.55, gait: :canter }
  expect holding(["KeyC", up]).gait == :charge and holding([down, "KeyC"]).gait == :trot
  expect holding([up, "KeyC", down]).gait == :canter
}

test "a horse that's led to a place gets there, and settles into a gallop" {
  var target = Vector { x: each(-11.0, 0.0, 4.0), y: each(-9.0, 0.0, 9.0) }
  var horse = Horse { place: Vector {}, is_in_mud: each(false, true) }
  for step in 0..150 {
    horse.advance(tick, reins_toward(horse, target), F64(step) * tick * trail.house_pace, Course {})
    target.y += tick * trail.house_pace
  }

  expect (horse.place - target).length() < 1.5 and horse.gait == :gallop
}

// A horse beside an empty House. Its steps are uneven, as a real screen's frames make them.
type Outing { rng: Rng, horse: Horse = Horse { place: Vector { y: -6.0 } }, house_y: F64 = 0.0 }

fn Outing.lead(self) -> F64 { @horse.place.y - @house_y }

// `furthest` is the most meters that there were between the horse and the middle of the House.
data Stretch { gait_changes: Int = 0, furthest: F64 = 0.0 }

fn Outing.ride(edit self, seconds: F64, reins_for: fn(Horse, F64) -> Reins) -> Stretch {
  var stretch = Stretch {}
  finish = @house_y + seconds * trail.house_pace
  while @house_y < finish {
    (step, gait) = (0.004 + 0.016 * @rng.float(), @horse.gait)
    reins = reins_for(@horse, @house_y)
    @house_y += step * trail.house_pace
    @horse.advance(step, reins, @house_y, Course {})
    if @horse.gait != gait { stretch.gait_changes += 1 }
    stretch.furthest = max(stretch.furthest, @lead().abs())
  }

  stretch
}

fn Outing.hold(edit self, codes: List<Text>, seconds: F64) -> Stretch {
  reins = holding(codes)
  @ride(seconds, (_, _) => reins)
}

const every_key: List<Text> = ["ArrowLeft", "ArrowRight", "ArrowUp", "ArrowDown", "KeyC"]

// The rider has already pressed keys at random, some for a moment and some for several seconds.
// Half of these outings are in Mud.
fn any_outing(seed: Int) -> Outing {
  var rng = random.new(seed), outing = Outing { rng: random.new(seed) }
  outing.horse.is_in_mud = rng.chance(0.5)
  for _ in 0..rng.below(12) {
    codes = every_key.filter(_ => rng.chance(0.35))
    _ = outing.hold(codes, rng.float() * (if rng.chance(0.5) { 0.5 } else { 8.0 }))
  }

  outing
}

test "a pace that's held alone always ends in a steady gallop at the limit" (seed: Int) {
  var outing = any_outing(seed)
  (key, limit) = each(("ArrowUp", 15.0), ("ArrowDown", -15.0), ("KeyC", -15.0))
  _ = outing.hold([key], 15.0)
  expect outing.hold([key], 60.0).gait_changes == 0
  expect outing.horse.gait == :gallop and outing.lead().is_near(limit, 1.75)
}

test "whichever keys are held, the gait changes no more than once a second" (seed: Int) {
  var outing = any_outing(seed)
  codes = every_key.filter(_ => each(false, true))
  _ = outing.hold(codes, 1.0)
  for _ in 0..5 { expect outing.hold(codes, 10.0).gait_changes <= 10 }
}

test "weaving at the limit changes the gait no more than once a second" (seed: Int) {
  var outing = any_outing(seed), changes = 0
  (pace, seconds) = (each("", "ArrowUp", "ArrowDown", "KeyC"), each(0.25, 0.5, 1.0, 2.0))
  _ = outing.hold([pace, "ArrowLeft"], 25.0)
  for turn in 0..20 {
    changes += outing.hold([pace, every_key[turn % 2]], seconds).gait_changes
  }

  expect F64(changes) <= 20.0 * seconds
}

test "a pointer that's held past the limit changes the gait no more than once a second" (
  seed: Int,
) {
  var outing = any_outing(seed)
  lure = Vector { x: each(-20.0, -13.0, 0.0, 2.0, 14.0), y: each(-25.0, -18.0, 18.0, 100.0) }
  for round in 0..4 {
    stretch = outing.ride(10.0, (horse, y) => reins_toward(horse, lure + Vector { y }))
    expect round == 0 or stretch.gait_changes <= 10
  }
}

test "a horse at the limit answers at once when it's ridden back toward the House" (seed: Int) {
  var outing = any_outing(seed)
  (away, back, gait) = each(
    ("ArrowUp", "ArrowDown", Gait.canter),
    ("ArrowUp", "KeyC", Gait.canter),
    ("ArrowDown", "ArrowUp", Gait.charge),
    ("KeyC", "ArrowUp", Gait.charge),
  )
  _ = outing.hold([away], 15.0)
  _ = outing.hold([back], 0.001)
  expect outing.horse.gait == gait
}

test "each pair of keys takes the horse only so far from the House" (seed: Int) {
  var outing = Outing { rng: random.new(seed) }
  (turn, pace, meters) = each(
    ("", "ArrowUp", 16.4),
    ("", "ArrowDown", 16.5),
    ("", "KeyC", 15.1),
    ("ArrowLeft", "", 15.1),
    ("ArrowLeft", "ArrowUp", 15.8),
    ("ArrowLeft", "ArrowDown", 16.3),
    ("ArrowLeft", "KeyC", 16.2),
  )
  expect 14.5 < outing.hold([turn, pace], 40.0).furthest < meters
}

test "no tapping of the keys lets the horse creep away from the House" (seed: Int) {
  var outing = any_outing(seed), rng = random.new(seed)
  pace = each("ArrowUp", "ArrowDown", "KeyC")
  for _ in 0..300 {
    var codes = every_key[..2].filter(_ => rng.chance(0.3))
    if rng.chance(0.8) { codes.push(pace) }
    expect outing.hold(codes, 0.4 * rng.float()).furthest < 17.5
  }
}
