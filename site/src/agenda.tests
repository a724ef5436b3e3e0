import ./division { Division }
import ./vector { Vector }

test "a day has a different bill for each rock" (day: Int) {
  expect Set.of(motions_for(day).map(motion => motion.bill.title)).size == rock_count
}

test "no order is met if everyone votes as they think" (day: Int) {
  for motion in motions_for(day) {
    var division = Division(0.0)
    division.count(motion.stances.map(stance => Vector { x: stance.opinion.side.direction }))
    expect not motion.order.is_met(division)
  }
}

expect motions_for(1) != motions_for(2)
