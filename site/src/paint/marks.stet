// The marks that let the player read the House: who's tied to whom, what they think and how they
// voted.
import browser
import math { pi, tau }
import ../agenda { Opinion }
import ../camera { Camera, Spot }
import ../division { Side }
import ../guide { tightest_turn }
import ../house { Seat, name_of, party_of }
import ../ride { Ride }
import ../rider { Rider, rival_reach, sight, whip_reach }
import ../trail { island_half_length }
import ../vector { Vector, rightward_of }
import ./costume { coat_of }
import ./pen { Pen, Point, color_of, disc, drawn_at, gold, ink, line, paper, polygon, write }

// In meters above the ground, which is just over a hat.
const badge_height = 2.9

const grumbles = ["Harrumph!", "Shan't!", "I say!", "Never!", "Cad!"]

pub fn paint_ground_marks(pen: Pen, camera: Camera, ride: Ride, lure: Vector?) {
  reach = circle(camera, ride.horse.place, whip_reach(ride.in_force()))
  polygon(pen, "rgb(255 250 215 / 0.3)", reach)
  pen.global_alpha = 0.7
  for rider in ride.riders {
    for other in ride.riders[..rider.seat] { paint_relation(pen, camera, rider, other) }
  }

  pen.global_alpha = 1.0
  for side in Side.all { paint_tightest_turn(pen, camera, ride, side.direction) }
  if lure is some(place) { line(pen, ink, 2.0, circle(camera, place, 0.7)) }
}

// Friends who can see each other are joined by a ribbon, and rivals who are too near by a spark.
fn paint_relation(pen: Pen, camera: Camera, rider: Rider, other: Rider) {
  gap = other.place - rider.place
  if rider.is_friend_of(other) and gap.length() <= sight {
    ends = [pixel(camera, rider.place), pixel(camera, other.place)]
    line(pen, coat_of(party_of(rider.seat)), 2.0, ends)
  } else if rider.is_rival_of(other) and gap.length() < 0.7 * rival_reach {
    zigzag = List.filled_by(7, step => {
      flicker = 0.4 * (rider.place.y * 3.0 + F64(step) * 2.8).sin()
      pixel(camera, rider.place + gap * (F64(step) / 6.0) + Vector { x: flicker, y: flicker })
    })

    line(pen, "#8f1010", 2.0, zigzag)
  }
}

fn paint_tightest_turn(pen: Pen, camera: Camera, ride: Ride, direction: F64) {
  path = tightest_turn(ride.horse, direction, ride.course).map(place => pixel(camera, place))
  pen.set_line_dash([1, 8])
  line(pen, "rgb(120 80 0 / 0.6)", 3.5, path)
  pen.set_line_dash(List<Int>())
}

fn circle(camera: Camera, center: Vector, radius: F64) -> List<Point> {
  List.filled_by(41, step => pixel(camera, center + rightward_of(tau * F64(step) / 40.0) * radius))
}

fn pixel(camera: Camera, place: Vector) -> Point {
  spot = camera.spot(place)
  (spot.x, spot.y)
}

pub fn paint_badges(pen: Pen, camera: Camera, ride: Ride) {
  if ride.motions[ride.current()].order is :persuade(seat, _) {
    paint_name(pen, camera, ride, seat)
  }

  for rider in ride.riders.sorted_by(rider => -rider.place.y) {
    drawn_at(pen, camera.spot(rider.place, up: badge_height), () => paint_badge(pen, ride, rider))
  }
}

fn paint_badge(pen: Pen, ride: Ride, rider: Rider) {
  if fresh_vote(ride, rider) is some(side) {
    paint_tag(pen, "{side.label}!", color_of(side), paper)
    return
  }

  match rider.temper {
    :dug_in(_) => paint_tag(pen, grumbles[rider.seat % grumbles.size], ink, paper)
    :willing(bristle) if bristle > 0.1 => paint_bristle(pen, bristle)
    :willing(_) => if shows_arrows(ride, rider) { paint_opinion(pen, rider.stance.opinion) }
  }
}

// A badge's color and length would give the opinion away too, so Fog hides the whole of it.
fn shows_arrows(ride: Ride, rider: Rider) -> Bool {
  not ride.in_force().has(:fog)
    or (rider.place - ride.horse.place).length() < whip_reach(ride.in_force())
}

// A member calls out their vote until the two branches of the trail have joined again.
fn fresh_vote(ride: Ride, rider: Rider) -> Side? {
  division = try ride.divisions.first_where(it => rider.place.y < it.rock + island_half_length)
  division.votes[rider.seat]
}

fn paint_opinion(pen: Pen, opinion: Opinion) {
  half = 0.16 * F64(opinion.conviction - 1)
  line(pen, color_of(opinion.side), 0.58, [(-half - 0.02, 0.0), (half + 0.02, 0.0)])
  tip = 0.14 * opinion.side.direction
  for arrow in 0..opinion.conviction {
    x = 0.32 * F64(arrow) - half
    polygon(pen, paper, [(x + tip, 0.0), (x - tip, -0.17), (x - tip, 0.17)])
  }
}

// A dial that fills as the member gets nearer to digging in.
fn paint_bristle(pen: Pen, bristle: F64) {
  disc(pen, paper, 0.0, 0.0, 0.5)
  pen.fill_style = "#ff8a1f"
  pen.begin_path()
  pen.move_to(0, 0)
  pen.arc(0, 0, 0.5, -pi / 2.0, tau * bristle - pi / 2.0)
  pen.fill()
  write(pen, ink, "!", 0.0, 0.05, 0.85)
}

// The name flies ahead of the whole House, where it hides nobody, on a string that ends in a halo
// round the member's badge.
fn paint_name(pen: Pen, camera: Camera, ride: Ride, seat: Seat) {
  var foremost = ride.horse.place.y
  for rider in ride.riders { foremost = max(foremost, rider.place.y) }

  // The name stays large enough to read on any screen.
  ahead = camera.spot(Vector { y: foremost }, up: badge_height + 0.5)
  tag = Spot { x: ahead.x, y: ahead.y - 14.0, scale: 24.0 }
  badge = camera.spot(ride.riders[seat].place, up: badge_height)
  string = [(badge.x, badge.y), (tag.x, tag.y)]
  line(pen, ink, 4.5, string)
  line(pen, gold, 3.0, string)
  disc(pen, gold, badge.x, badge.y, 0.8 * badge.scale)
  drawn_at(pen, tag, () => paint_tag(pen, name_of(seat), gold, ink))
}

fn paint_tag(pen: Pen, text: Str, background: Str, color: Str) {
  half = 0.16 * F64(text.size) - 0.15
  line(pen, background, 0.95, [(-half, 0.0), (half, 0.0)])
  write(pen, color, text, 0.0, 0.03, 0.64)
}
