// A day's business. The same day always has the same bills, small print, orders and opinions.
import random { Rng }
import ./bills { Bill, bills }
import ./division { Side }
import ./house { Party, Seat, house_size, party_of, seats }
import ./order { Order }
import ./small_print { Piece }
import ./trail { rock_count }

pub type Conviction = Int where 1 <= it <= 3
pub data Opinion { side: Side, conviction: Conviction }

// What a member thinks of a bill, and how many meters ahead of the House's middle they ride for it.
pub data Stance { opinion: Opinion, station: F64 } where -12.0 <= station <= 12.0

// `rebels` are the Aye and the No who change their minds if there's a Free Vote.
pub data Motion {
  bill: Bill,
  small_print: Piece?,
  order: Order,
  stances: List<Stance>,
  rebels: (Seat, Seat),
} where stances.size == house_size

pub fn Motion.stance_of(self, seat: Seat, in_force: [Piece]) -> Stance {
  claim result.opinion
    == if in_force.has(:free_vote) and (seat == @rebels.0 or seat == @rebels.1) {
      Opinion { side: @stances[seat].opinion.side.opposite(), conviction: 1 }
    } else {
      @stances[seat].opinion
    }

  stance = @stances[seat]
  if not in_force.has(:free_vote) or (seat != @rebels.0 and seat != @rebels.1) { return stance }
  Stance { ..stance, opinion: Opinion { side: stance.opinion.side.opposite(), conviction: 1 } }
}

type Task = carry | defeat | landslide | dead_heat | persuade

// `leanings` has a conviction for each party, which is negative if they're against the player.
data Plan { task: Task, leanings: List<Int> }

// The first day has these in sequence, and gets harder as it goes. The House never starts out
// wanting what the player does.
const plans: List<Plan> = [
  Plan { task: :carry, leanings: [3, 2, 2, -1, -1, -1] },
  Plan { task: :defeat, leanings: [3, 2, -1, -1, -2, -3] },
  Plan { task: :persuade, leanings: [3, 2, 1, -2, -2, -2] },
  Plan { task: :dead_heat, leanings: [3, 2, -1, -2, -2, -3] },
  Plan { task: :carry, leanings: [3, 2, -1, -1, -2, -3] },
  Plan { task: :defeat, leanings: [2, -1, -1, -2, -3, -3] },
  Plan { task: :landslide, leanings: [3, 2, -1, -1, -3, -3] },
]

// There's one for each of a plan's leanings. Parties that think alike share a lane, so neighbors in
// this list are far apart.
const stations: List<F64> = [2.0, -6.0, 10.0, -10.0, -2.0, 6.0]

const first_small_print: List<Piece> = [:long_whip, :fog, :mud, :boundary, :free_vote, :repeal]

pub fn motions_for(day: Int) -> List<Motion> {
  claim result.size == rock_count
  claim every motion in result { has_fair_rebels(motion) }

  // Drawing the small print, the sequence or the rebels from `rng` would change each day's bills,
  // and the first day's opinions.
  var dealer = random.stream(day, 1), day_plans = copy plans
  pieces = if day == 1 { first_small_print } else { deal_small_print(edit dealer) }
  if day != 1 { dealer.shuffle(edit day_plans[1..rock_count - 1]) }

  var rng = random.new(day), motions = List<Motion>()
  for index, bill in rng.sample(bills, rock_count) {
    motions.push(draft(edit rng, edit dealer, bill, pieces.get(index), day_plans[index]))
  }

  motions
}

// One rebel is an Aye and the other a No, so a Free Vote leaves the head count as it was. Nor does
// it win over the member who's to be persuaded.
pub spec fn has_fair_rebels(motion: Motion) -> Bool {
  (aye, no) = motion.rebels
  motion.stances[aye].opinion.side == :aye
    and motion.stances[no].opinion.side == :no
    and if motion.order is :persuade(seat, _) { seat != aye and seat != no }
}

// There's a piece for each bill but the last. Any sooner than the third, a Repeal would have little
// to end.
fn deal_small_print(edit rng: Rng) -> List<Piece> {
  loop {
    pieces = rng.sample(Piece.all, rock_count - 1)
    if not pieces[..2].has(:repeal) { return pieces }
  }
}

fn draft(edit rng: Rng, edit dealer: Rng, bill: Bill, small_print: Piece?, plan: Plan) -> Motion {
  claim has_fair_rebels(result)

  wanted: Side = match plan.task {
    :carry | :landslide => :aye
    :defeat => :no
    :dead_heat | :persuade => if rng.chance(0.5) { :aye } else { :no }
  }

  stances = deal_stances(edit rng, plan.leanings, wanted)
  order: Order = match plan.task {
    :carry => :carry
    :defeat => :defeat
    :landslide => :landslide
    :dead_heat => :dead_heat
    :persuade => :persuade(pick_opponent(edit rng, stances, wanted), wanted)
  }

  rebels =
    (pick_rebel(edit dealer, stances, order, :aye), pick_rebel(edit dealer, stances, order, :no))
  Motion { bill, small_print, order, stances, rebels }
}

fn deal_stances(edit rng: Rng, leanings: [Int], wanted: Side) -> List<Stance> {
  mirror = if rng.chance(0.5) { 1.0 } else { -1.0 }
  var hands = List.filled_by(leanings.size, index => (leanings[index], mirror * stations[index]))
  rng.shuffle(edit hands)

  var stances = List<Stance>()
  for seat in seats {
    (leaning, party_station) = hands[Int(party_of(seat))]
    side = if leaning > 0 { wanted } else { wanted.opposite() }

    // Friends agree on the side, but some care more than others.
    whim = if rng.chance(0.3) { rng.between(-1, 1) } else { 0 }
    opinion = Opinion { side, conviction: (leaning.abs() + whim).clamp(1, 3) }

    // A party rides two by two.
    station = party_station + (if seat % 2 == 0 { 1.5 } else { -1.5 })
    stances.push(Stance { opinion, station })
  }

  stances
}

fn pick_opponent(edit rng: Rng, stances: [Stance], wanted: Side) -> Seat {
  opponents = seats.filter(seat => stances[seat].opinion.side != wanted)
  rng.choice(opponents) else panic("every plan has a party that's against the player")
}

fn pick_rebel(edit rng: Rng, stances: [Stance], order: Order, side: Side) -> Seat {
  free = seats.filter(seat => stances[seat].opinion.side == side and not order.names(seat))
  rng.choice(free) else panic("every plan has a party on each side")
}
