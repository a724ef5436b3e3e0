import ./bills { bills }
import ./horse { Reins }

test "a bill is printed only once it's decided, and a tie is printed as a failure" {
  var ride = Ride(1)
  while ride.decided == 0 {
    expect entries_of(ride).is_empty()
    ride.advance(0.05, Reins { gait: :trot })
  }

  [entry] = entries_of(ride) else panic("one bill has been decided")
  expect entry.verdict() == "Failed on a tie, 12–12"
  expect entry.consequence() == ride.motions[0].bill.otherwise
  expect entry.ayes == seats.filter(seat => ride.motions[0].stances[seat].opinion.side == :aye)
  expect entry.turned.is_empty() and not entry.is_order_met
}

test "a ride has a record only once its seventh bill is decided" {
  var ride = Ride(5)
  while ride.decided < 7 {
    expect record_of(ride) is none
    ride.advance(0.05, Reins {})
  }

  expect record_of(ride) == Record { day: 5, entries: entries_of(ride) }
}

fn verdict_with(ayes: Int) -> Text {
  Entry {
    bill: bills[0],
    order: :carry,
    ayes: seats[..ayes],
    noes: seats[ayes..],
    turned: [],
    is_passed: ayes >= 13,
    is_order_met: ayes >= 13,
  }.verdict()
}

test verdict_with {
  0  => "Failed 0–24"
  11 => "Failed 11–13"
  12 => "Failed on a tie, 12–12"
  13 => "Passed 13–11"
  24 => "Passed 24–0"
}

expect rank_for(0) == "Passenger" and rank_for(7) == "Master of the Horse"
expect rank_for(each(1, 2)) == "Stable Hand"
expect rank_for(each(3, 4)) == "Junior Whip"
expect rank_for(each(5, 6)) == "Chief Whip"
