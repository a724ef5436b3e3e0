// The whole House in a line across the trail, with the first `on_left` members left of the middle.
fn abreast(on_left: Int, y: F64) -> List<Vector> {
  List.filled_by(house_size, seat => Vector { x: if seat < on_left { -4.0 } else { 4.0 }, y })
}

test "the side that counts is the one that a member is on at the rock" {
  var division = Division(100.0)
  division.count(abreast(24, 99.9), 0.0)
  expect division.tally == Tally {}
  division.count(abreast(5, 100.0), 0.0)
  expect division.tally == Tally { ayes: 5, noes: 19 }
  division.count(abreast(20, 101.0), 0.0)
  expect division.tally == Tally { ayes: 5, noes: 19 }
  expect division.votes[4] == some(:aye) and division.votes[5] == some(:no)
}

test "a division waits for its last straggler" {
  var division = Division(100.0), places = abreast(13, 105.0)
  places[0].y = 90.0
  division.count(places, 0.0)
  expect not division.is_complete()
  division.count(abreast(0, 110.0), 0.0)
  expect division.is_complete() and division.tally == Tally { ayes: 12, noes: 12 }
}

expect Tally { ayes: 13, noes: 11 }.passes()
expect not Tally { ayes: 12, noes: 12 }.passes()
expect not Tally { ayes: 11, noes: 13 }.passes()
