// A horse and its rider. They're modeled in three dimensions, so that they can face any way.
import browser
import math { tau }
import ../camera { Camera, Spot }
import ../horse { Horse, meters_per_stride }
import ../house { party_of }
import ../rider { Rider }
import ../trail
import ../vector { Vector }
import ./costume { coat_of, paint_hat, paint_whip_hat }
import ./pen { Pen, Point, disc, drawn_at, gold, ink, line, shadow }

data Breed { hide: Str, mane: Str }

const breeds = [
  Breed { hide: "#8a5630", mane: "#3a2414" },
  Breed { hide: "#5d4030", mane: "#241812" },
  Breed { hide: "#b5733a", mane: "#f3e0b4" },
  Breed { hide: "#8f8a86", mane: "#4a4644" },
  Breed { hide: "#a3603a", mane: "#55301c" },
]

// `forward` and `rightward` are a meter each way from the horse, as they look on the screen.
// `stride` is an angle that goes round once with each stride.
data Pose { forward: Vector, rightward: Vector, stride: F64 }

fn Pose.new(camera: Camera, place: Vector, heading: F64, stride_offset: F64) -> Pose {
  (here, ahead) = (camera.spot(place), camera.spot(place + Vector { y: 1.0 }))
  step = Vector { x: ahead.x - here.x, y: ahead.y - here.y }

  // A horse is foreshortened less than the ground is, or its rider would hide its head.
  along = step * (0.85 / step.length())
  across = Vector { x: 1.0 }
  Pose {
    forward: along * heading.cos() + across * heading.sin(),
    rightward: across * heading.cos() - along * heading.sin(),
    stride: place.y / meters_per_stride * tau + stride_offset,
  }
}

fn Pose.on_ground(self, right: F64, ahead: F64) -> Point {
  point = @rightward * right + @forward * ahead
  (point.x, point.y)
}

// A point of the body, which bounces and rocks with the stride.
fn Pose.at(self, right: F64, ahead: F64, up: F64) -> Point {
  (x, y) = @on_ground(right, ahead)
  (x, y - 0.8 * up - 0.08 * @stride.sin() - 0.07 * ahead * @stride.cos())
}

pub fn paint_member(pen: Pen, camera: Camera, rider: Rider) {
  // A member's real heading is too slight to see, so it's doubled.
  heading = 2.0 * rider.drift.x.atan2(trail.house_pace)
  pose = Pose(camera, rider.place, heading, F64(rider.seat) * 2.4)
  party = party_of(rider.seat)
  drawn_at(pen, camera.spot(rider.place), () => {
    pen.scale(0.88, 0.88)
    paint_horse(pen, pose, breeds[rider.seat % breeds.size])
    paint_person(pen, pose, coat_of(party), () => paint_hat(pen, party))
  })
}

pub fn paint_whip(pen: Pen, camera: Camera, horse: Horse) {
  pose = Pose(camera, horse.place, horse.heading, 0.0)
  drawn_at(pen, camera.spot(horse.place), () => {
    pen.scale(1.05, 1.05)
    paint_horse(pen, pose, Breed { hide: "#fffdf6", mane: "#9c958a" })
    paint_person(pen, pose, "#f5b301", () => paint_whip_hat(pen))
  })
}

fn paint_horse(pen: Pen, pose: Pose, breed: Breed) {
  line(pen, shadow, 1.0, [pose.on_ground(0.1, -0.8), pose.on_ground(0.1, 0.9)])
  paint_dust(pen, pose)
  for (right, ahead, lag) in [
    (-0.3, 0.7, 2.6), (0.3, 0.7, 3.4), (-0.3, -0.7, 0.0), (0.3, -0.7, 0.8),
  ] {
    swing = pose.stride + lag
    lift = 0.35 * max(0.0, swing.cos())
    knee = pose.at(right * 1.2, ahead + 0.35 * swing.sin(), 0.45 + lift / 2.0)
    hoof = pose.at(right * 1.1, ahead + 0.55 * swing.sin(), lift)
    line(pen, breed.hide, 0.21, [pose.at(right, ahead, 0.9), knee, hoof])
    disc(pen, ink, hoof.0, hoof.1, 0.12)
  }

  poll = pose.at(0.0, 1.45, 1.75)
  line(pen, breed.hide, 0.42, [pose.at(0.0, 0.8, 1.1), poll, pose.at(0.0, 1.95, 1.45)])
  line(pen, breed.hide, 0.13, [pose.at(-0.2, 1.4, 2.1), poll, pose.at(0.2, 1.4, 2.1)])
  line(pen, breed.hide, 0.95, [pose.at(0.0, -0.7, 1.0), pose.at(0.0, 0.6, 1.0)])
  line(pen, breed.mane, 0.19, [pose.at(0.0, 0.6, 1.45), pose.at(0.0, 1.35, 1.92)])

  swish = 0.22 * (pose.stride / 2.0).sin()
  tail = [pose.at(0.0, -1.05, 1.35), pose.at(swish / 2.0, -1.4, 1.35), pose.at(swish, -1.75, 1.1)]
  line(pen, breed.mane, 0.25, tail)
}

fn paint_dust(pen: Pen, pose: Pose) {
  for puff in 0..3 {
    age = (pose.stride / tau + F64(puff) / 3.0).floor_mod(1.0)
    (x, y) = pose.on_ground(0.35 * F64(puff - 1), -1.0 - 2.2 * age)
    pen.global_alpha = 0.55 * (1.0 - age)
    disc(pen, "#f8ecd0", x, y - 0.3 * age, 0.18 + 0.4 * age)
  }

  pen.global_alpha = 1.0
}

fn paint_person(pen: Pen, pose: Pose, coat: Str, hat: fn()) {
  saddle = pose.at(0.0, -0.15, 1.5)
  for right in [-0.52, 0.52] {
    line(pen, ink, 0.2, [saddle, pose.at(right, 0.2, 1.2), pose.at(right, 0.05, 0.75)])
    line(pen, coat, 0.2, [
      pose.at(right / 2.0, 0.0, 1.95),
      pose.at(right * 1.1, 0.15, 1.65 + 0.1 * pose.stride.cos()),
    ])
  }

  line(pen, coat, 0.72, [pose.at(0.0, -0.15, 1.62), pose.at(0.0, 0.0, 1.82)])
  (x, y) = pose.at(0.0, 0.05, 2.35)
  drawn_at(pen, Spot { x, y, scale: 0.85 }, () => {
    paint_wig(pen)
    hat()
  })
}

fn paint_wig(pen: Pen) {
  for x in [-0.3, 0.3] { disc(pen, "#cfc9bd", x, 0.16, 0.17) }
  disc(pen, "#ece7dc", 0.0, 0.0, 0.34)
  line(pen, ink, 0.1, [(-0.1, 0.34), (0.1, 0.34)])
}
