import ./agenda { Conviction, Opinion }
import ./division { Side }

// Seats, by what they are to seat 0.
const friend = 1
const rival = 4
const stranger = 8

// Where a mild Aye is content to ride.
const home = -4.6
const far_away = 1000.0

fn member(seat: Seat, x: F64, side: Side = :aye, conviction: Conviction = 1) -> Rider {
  stance = Stance { opinion: Opinion { side, conviction }, station: 0.0 }
  Rider { seat, stance, place: Vector { x } }
}

// How the first of these riders ends up, with the Whip keeping `whip_gap` meters to their left.
fn first_after(seconds: Int, start: [Rider], whip_gap: F64 = far_away) -> Rider {
  var riders: List<Rider> = start
  for step in 0..seconds * 50 {
    whip = riders[0].place - Vector { x: whip_gap }
    house_y = F64(step) * 0.02 * trail.house_pace
    riders = advance_all(riders, Surroundings { whip, house_y, urgency: 0.0 }, 0.02)
  }

  riders[0]
}

test "a member who's left alone crosses to the side of their opinion" {
  expect first_after(15, [member(0, 1.0, side: :aye)]).place.x < 0.0
  expect first_after(15, [member(0, -1.0, side: :no)]).place.x > 0.0
}

test "a firmer opinion pulls harder" {
  mild = first_after(3, [member(0, 5.0)])
  firm = first_after(3, [member(0, 5.0, conviction: 3)])
  expect firm.place.x < mild.place.x - 0.5
}

test "a member follows a friend, but not a stranger" {
  expect first_after(2, [member(0, home), member(friend, 1.0, side: :no)]).place.x > home + 0.5
  expect first_after(2, [member(0, home), member(stranger, 1.0, side: :no)]).place.x == home
}

test "a member shies from a rival, but not from a stranger" {
  expect first_after(2, [member(0, home), member(rival, -2.0, side: :no)]).place.x < home - 0.5
  expect first_after(2, [member(0, home), member(stranger, -2.0, side: :no)]).place.x == home
}

test "a rider who's out of sight makes no difference" {
  other = member(each(friend, rival, stranger), home + sight + 0.1, side: :no)
  expect first_after(3, [member(0, home), other]) == first_after(3, [member(0, home)])
}

test "a Whip who leaves room edges a member across the trail" {
  edged = first_after(4, [member(0, home)], whip_gap: 3.0)
  expect edged.place.x > 2.0 and edged.temper == :willing(0.0)
}

test "a Whip who rides too close makes a member dig in" {
  expect first_after(1, [member(0, home)], whip_gap: 1.0).temper is :dug_in(_)
}

test "a member who's crushed against the fence by other members digs in" {
  crush = List.filled_by(12, seat => member(seat, -12.3 + 0.01 * F64(seat)))
  expect first_after(1, crush).temper is :dug_in(_)
}

test "a member who has dug in makes for their own side, whatever the Whip and their friends do" {
  stubborn = Rider { ..member(0, 3.0), temper: :dug_in(6.0) }
  pestered = first_after(4, [stubborn, member(friend, 9.0, side: :no)], whip_gap: 3.0)
  expect pestered == first_after(4, [stubborn]) and pestered.place.x < 0.0
}

test "members who share one spot with each other and the Whip still ride on" {
  huddle = [member(0, 2.0), member(friend, 2.0), member(rival, 2.0, side: :no)]
  expect first_after(1, huddle, whip_gap: 0.0).place.y > 4.9
}
