import ./bills { bills }
import ./helpers { Foregone, hang_back, ride_opening_with }
import ./house { seats }
import ./record { entries_of }

fn verdict_with(ayes: Int) -> Text {
  verdict_of(Entry {
    bill: bills[0],
    order: :carry,
    ayes: seats[..ayes],
    noes: seats[ayes..],
    turned: [],
    is_passed: ayes >= 13,
    is_order_met: ayes >= 13,
  })
}

test verdict_with {
  0  => "Failed 0–24"
  11 => "Failed 11–13"
  12 => "Failed on a tie, 12–12"
  13 => "Passed 13–11"
  24 => "Passed 24–0"
}

test "a Repeal that passes with nothing in force says so, and one that fails says nothing" {
  passes = each(true, false)
  var ride = ride_opening_with([Foregone { small_print: :repeal, passes }])
  hang_back(edit ride, 1)
  expect (change_in_force(entries_of(ride)[0]) else "")
    == (if passes { "There was nothing to repeal" } else { "" })
}

expect rank_for(0) == "Passenger" and rank_for(7) == "Master of the Horse"
expect rank_for(each(1, 2)) == "Stable Hand"
expect rank_for(each(3, 4)) == "Junior Whip"
expect rank_for(each(5, 6)) == "Chief Whip"
