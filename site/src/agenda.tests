import ./division { Division }
import ./vector { Vector }

test "a day has a different bill for each rock" (day: Int) {
  expect Set.of(motions_for(day).map(motion => motion.bill.title)).size == rock_count
}

test "under any small print, no order is met if everyone votes as they think" (
  day: Int,
  in_force: List<Piece>,
) {
  for motion in motions_for(day) {
    var division = Division(0.0)
    line = trail.line_under(in_force)
    sides = seats.map(seat => motion.stance_of(seat, in_force).opinion.side)
    division.count(sides.map(side => Vector { x: line + side.direction }), line)
    expect not motion.order.is_met(division)
  }
}

expect motions_for(1) != motions_for(2)

fn opinions_in(stances: [Stance]) -> Text {
  badges = stances.map(it => "{it.opinion.side.label.first_bytes(1)}{it.opinion.conviction}")
  List.filled_by(6, party => badges[4 * party..4 * party + 4].join("")).join(" ")
}

test "day 1 has the bills, orders and opinions that it had before there was small print" {
  expect motions_for(1).map(motion => "{motion.bill.title} | {motion.order.wording()}") == [
    "Sheep Census | Pass it",
    "Beard Sanctuary | Defeat it",
    "Rooster Hours | Get Dame Prudence Stiff to vote No",
    "Snail Speed Limit | Sink it with an exact tie",
    "Owl Questions | Pass it",
    "Second Breakfast | Defeat it",
    "Cats (Doors) | Pass it with 16 Ayes or more",
  ]
  expect motions_for(1).map(motion => opinions_in(motion.stances)) == [
    "A3A3A3A3 A1A2A2A2 N1N1N1N1 N1N1N2N1 A2A2A1A2 N1N1N1N1",
    "N3N3N3N3 A1A2A1A1 A3A3A3A3 A2A2A2A2 A1A1A1A1 N1N2N3N2",
    "A2A2A2A2 N1N1N1N1 N2N2N2N2 A2A2A1A1 N3N3N2N2 A3A2A2A2",
    "A2A2A3A2 A2A2A3A3 N3N2N3N3 A2A3A2A2 N2N2N2N2 A1A2A1A1",
    "N2N3N1N2 N1N1N1N1 A2A2A2A2 N3N3N3N3 N1N1N1N1 A2A3A3A2",
    "A2A2A2A2 A3A3A2A3 A1A1A1A1 A1A1A1A1 N2N2N2N2 A3A3A3A3",
    "N3N3N3N3 N1N2N1N1 N3N3N3N3 N1N1N2N1 A2A2A2A2 A3A3A2A2",
  ]
}

expect motions_for(1).map(motion => motion.small_print?.title else "")
  == ["Long Whip", "Fog", "Mud", "Boundary", "Free Vote", "Repeal", ""]

test "the first six bills have different pieces, and the first two have no Repeal" (day: Int) {
  pieces = motions_for(day).map(motion => motion.small_print)
  expect Set.of(pieces[..6].filter_map(piece => piece)).size == 6 and pieces[6] is none
  expect not pieces[..2].has(some(:repeal))
}

fn kind_of(order: Order) -> Text {
  if order is :persuade(_, _) { "Persuade" } else { order.wording() }
}

// A tie has to be made from either side, so it goes by the smaller.
fn head_count(motion: Motion) -> Text {
  ayes = motion.stances.count(stance => stance.opinion.side == :aye)
  "{kind_of(motion.order)}: {if motion.order == :dead_heat { min(ayes, 24 - ayes) } else { ayes }}"
}

test "only the second to sixth orders are shuffled, each with its own head count" (day: Int) {
  counts = motions_for(day).map(head_count)
  expect counts[0] == "Pass it: 12" and counts[6] == "Pass it with 16 Ayes or more: 8"
  expect counts[1..6].sorted() == [
    "Defeat it: 16",
    "Defeat it: 20",
    "Pass it: 8",
    "Persuade: 12",
    "Sink it with an exact tie: 8",
  ]
}

test "days 2 to 100 begin and end alike, and have many sequences of orders and all the pieces" {
  days = List.filled_by(99, index => motions_for(index + 2))
  expect days.all(motions => motions[0].order.wording() == "Pass it")
  expect days.all(motions => motions[6].order.wording() == "Pass it with 16 Ayes or more")
  expect Set.of(days.map(motions => motions.map(motion => kind_of(motion.order)))).size >= 20
  for index in 0..6 {
    pieces = Set.of(days.filter_map(motions => motions[index].small_print))
    expect pieces.size == (if index < 2 { 6 } else { 7 })
  }
}

test "in a Free Vote, one Aye and one No change their minds, and neither is to be persuaded" (
  day: Int,
) {
  for motion in motions_for(day) {
    expect seats.map(seat => motion.stance_of(seat, [:fog, :sulks])) == motion.stances
    freed = seats.map(seat => motion.stance_of(seat, [:free_vote]))
    changed = seats.filter(seat => freed[seat] != motion.stances[seat])
    expect Set.of(changed.map(seat => freed[seat].opinion.side)).size == 2 and changed.size == 2
    for seat in changed {
      expect freed[seat].opinion.conviction == 1
      if motion.order is :persuade(target, _) { expect target != seat }
      friends = seats.filter(other => other / 4 == seat / 4 and other != seat)
      expect friends.all(friend => freed[friend].opinion.side != freed[seat].opinion.side)
    }
  }
}

expect Set.of(motions_for(each(1..=20)).map(motion => motion.rebels)).size > 3
