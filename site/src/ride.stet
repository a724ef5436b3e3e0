// One day's ride, from the first bill to the last rock.
part ride/specs, ride/lemmas

import ./agenda { Motion, has_fair_rebels, motions_for }
import ./division { Division, Side, Tally, is_counted, side_of }
import ./horse { Horse, Reins, is_fair_step }
import ./house { house_size }
import ./rider { Rider, Surroundings, advance_all, has_room, is_stride, minds_crowding }
import ./small_print { Piece, follows, in_force_after }
import ./temper { is_no_crosser }
import ./trail {
  Course, Step, house_pace, is_near_rock, is_off_island, is_on_trail, island_half_length,
  island_half_width, line_under, rock_at, rock_count,
}
import ./vector { Vector }

// How long the members hurry to their sides after a bill is read.
const seconds_of_hurry = 7.0

// Where everyone was when a bill was read. Nothing else but the bill's clock changes between then
// and its first vote.
data Reading { riders: List<Rider>, horse: Horse, house_y: F64 = 0.0 }

pub type SecondChance = available | used | votes_cast

// There's a motion and a division for each rock. The first `decided` of them are over.
// `in_force_at` has the small print that was in force at each of those, and then what's in force
// now. `reading` is that of the bill before the House, and `ridden_again` the index of the bill
// that the second chance was used on.
pub type Ride {
  pub readonly day: Int,
  pub readonly motions: List<Motion>,
  pub readonly divisions: List<Division>,
  pub readonly riders: List<Rider>,
  pub readonly horse: Horse,
  pub readonly decided: Int = 0,
  pub readonly in_force_at: List<List<Piece>> = [[]],
  pub readonly course: Course = Course {},
  pub readonly house_y: F64 = 0.0,
  pub readonly seconds_on_bill: F64 = 0.0,
  reading: Reading,
  pub readonly ridden_again: Int? = none,
}
  // THE DAY'S BUSINESS
  claim @riders.size == house_size and @divisions.size == rock_count
  claim @motions.size == rock_count and 0 <= @decided <= rock_count
  // It's settled before the ride starts.
  claim every method { identical(@motions, old @motions) and @day == old @day }

  // VOTES
  // Each vote is taken where the trail forks.
  claim every index, division in @divisions { identical(division.rock, rock_at(index)) }
  // A member has voted at just the rocks that they've reached, for the side that they passed on.
  claim every index in 0..rock_count {
    every seat in 0..house_size {
      fits_place(@divisions[index].votes[seat], @riders[seat].place, index, @course.lines[index])
    }
  }
  // No bill is decided until every member has voted on it.
  claim every index in 0..@decided {
    every vote in @divisions[index].votes { vote is not none }
  }
  // A vote that's been cast stands, whatever is done to the ride.
  claim every method {
    every index in 0..rock_count {
      every seat in 0..house_size {
        if old @divisions[index].votes[seat] is some(side) {
          @divisions[index].votes[seat] == some(side)
        }
      }
    }
  }

  // SMALL PRINT
  // A ride starts with no small print, and only the decision of a bill changes that.
  claim @in_force_at.size == @decided + 1 and @in_force_at[0].is_empty()
  claim every index in 0..@decided {
    follows(
      @in_force_at[index],
      @in_force_at[index + 1],
      @motions[index].small_print,
      @divisions[index].tally.passes(),
    )
  }
  // A decided rock stands by what was in force at it, and the rest by what's in force now.
  claim every index in 0..rock_count {
    @course.lines[index]
      == (if @in_force_at[min(index, @decided)].has(:boundary) { 3.0 } else { 0.0 })
  }
  claim @horse.is_in_mud == @in_force_at[@decided].has(:mud)
  // Each member rides in their own name, and holds their own opinion of the bill that's been read.
  claim every seat, rider in @riders {
    rider.seat == seat
      and rider.stance.opinion
        == @motions[min(@decided, rock_count - 1)].stance_of(
          seat,
          @in_force_at[min(@decided, rock_count - 1)],
        ).opinion
  }
  // A rock that any member has reached never moves.
  claim every method {
    every index in 0..rock_count {
      every seat in 0..house_size {
        if @riders[seat].place.y >= rock_at(index) {
          @course.lines[index] == old @course.lines[index]
        }
      }
    }
  }

  // THE SECOND CHANCE
  // The reading has the same members with the same opinions, and the horse on the same ground. They
  // had all passed the rocks that are decided, and nobody had reached another.
  claim @reading.riders.size == house_size and @reading.horse.is_in_mud == @horse.is_in_mud
  claim every seat, rider in @reading.riders {
    rider.seat == seat and rider.stance.opinion == @riders[seat].stance.opinion
  }
  claim every index in 0..rock_count {
    every seat in 0..house_size {
      fits_place(
        if index < @decided { @divisions[index].votes[seat] } else { none },
        @reading.riders[seat].place,
        index,
        @course.lines[index],
      )
    }
  }
  // The reading is taken at the moment that a bill is read, and at no other.
  claim every method {
    if @decided == old @decided { identical(@reading, old @reading) } else { is_at_reading(self) }
  }
  // The second chance is never given back, and nothing but its one use takes a member back.
  claim every method {
    if old @ridden_again is not none { @ridden_again == old @ridden_again }
  }
  claim every method {
    if @ridden_again == old @ridden_again {
      every seat in 0..house_size { @riders[seat].place.y >= old @riders[seat].place.y }
    }
  }

pub fn Ride.new(day: Int) -> Ride {
  claim result.day == day and result.decided == 0
  claim is_at_reading(result) and result.second_chance() == :available
  claim every motion in result.motions { has_fair_rebels(motion) }
  claim every division in result.divisions {
    every vote in division.votes { vote is none }
  }

  Ride.with_motions(day, motions_for(day))
}

pub fn Ride.with_motions(day: Int, take motions: List<Motion>) -> Ride {
  require motions.size == rock_count

  riders = List.filled_by(house_size, seat => {
    stance = motions[0].stances[seat]
    lane = if seat % 4 < 2 { 4.0 } else { 6.8 }
    Rider {
      seat,
      stance,
      place: Vector { x: stance.opinion.side.direction * lane, y: stance.station },
    }
  })

  divisions = List.filled_by(rock_count, index => Division(rock_at(index)))
  horse = Horse { place: Vector { y: -6.0 } }
  Ride { day, motions, divisions, riders, horse, reading: Reading { riders, horse } }
}

pub fn Ride.advance(edit self, seconds: Step, reins: Reins) {
  // At every rock, each vote stands, or else is cast by where its member has just ridden to.
  claim every index in 0..rock_count {
    every seat in 0..house_size {
      is_counted(
        old @divisions[index].votes[seat],
        @divisions[index].votes[seat],
        @riders[seat].place,
        @divisions[index].rock,
        @course.lines[index],
      )
    }
  }

  // Nobody is counted for a side that they didn't ride past the rock on.
  claim every index in 0..rock_count {
    every seat in 0..house_size {
      if old @divisions[index].votes[seat] is none and @divisions[index].votes[seat] is some(side) {
        passes_on(side, old @riders[seat].place, @riders[seat].place, index, @course.lines[index])
      }
    }
  }

  claim is_fair_step(old @horse, @horse, seconds, old @course)

  // Nobody can hang back to hold up a vote.
  claim every seat in 0..house_size {
    is_stride(old @riders[seat].place, @riders[seat].place, seconds, old @course)
  }

  claim every seat in 0..house_size {
    minds_crowding(old @riders[seat], @riders[seat].temper, @horse.place, seconds, old @in_force())
  }

  // Nobody digs in without being crowded.
  claim every seat in 0..house_size {
    if has_room(old @riders[seat], old @riders, @horse.place) {
      is_no_crosser(old @riders[seat].temper, @riders[seat].temper)
    }
  }

  // Riding on never spends the second chance.
  claim @ridden_again == old @ridden_again

  // A bill that's been decided is never reopened, and none is skipped.
  claim old @decided <= @decided <= old @decided + 1

  // A bill is decided in the step after its last vote is cast.
  claim if old @decided < rock_count {
    (@decided > old @decided) == every vote in old @divisions[@decided].votes { vote is not none }
  }

  is_due = @decided < rock_count and @divisions[@decided].is_complete()
  in_force = @in_force_at[@decided]
  @house_y += house_pace * seconds
  @seconds_on_bill += seconds
  @horse.advance(seconds, reins, @house_y, @course)

  urgency = (2.0 - 2.0 * @seconds_on_bill / seconds_of_hurry).clamp(0.0, 1.0)
  around = Surroundings {
    whip: @horse.place,
    house_y: @house_y,
    urgency,
    in_force,
    course: @course,
  }

  @riders = advance_all(@riders, around, seconds)

  places = @riders.map(rider => rider.place)
  proof everyone_crosses_cleanly(old self, places, seconds)
  count_at_each_rock(edit @divisions, places, @course)
  if is_due { @decide() }
}

fn count_at_each_rock(edit divisions: [Division], places: [Vector], course: Course) {
  require divisions.size == rock_count and places.size == house_size
  claim every index in 0..rock_count {
    identical(divisions[index].rock, old divisions[index].rock)
      and (if old divisions[index].is_complete() {
        divisions[index].tally == old divisions[index].tally
      })
  }

  claim every index in 0..rock_count {
    every seat in 0..house_size {
      is_counted(
        old divisions[index].votes[seat],
        divisions[index].votes[seat],
        places[seat],
        divisions[index].rock,
        course.lines[index],
      )
    }
  }

  for index, edit division in divisions { division.count(places, course.lines[index]) }
}

// Decides the bill that's before the House, and reads the next.
fn Ride.decide(edit self) {
  require @decided < rock_count and @divisions[@decided].is_complete()

  // The later rocks may move. The House is never strung out over a whole leg, so nobody is near
  // one.
  require @riders.all(rider => rider.place.y < rock_at(@decided + 1) - island_half_length)
  claim @decided == old @decided + 1 and identical(@divisions, old @divisions)
  claim identical(@horse, Horse { ..old @horse, is_in_mud: @horse.is_in_mud })
  claim every index in 0..@decided { identical(@course.lines[index], old @course.lines[index]) }
  claim every seat in 0..house_size {
    identical(@riders[seat].place, old @riders[seat].place)
      and identical(@riders[seat].temper, old @riders[seat].temper)
  }

  proof later_rocks_have_no_votes(self)
  is_passed = @divisions[@decided].tally.passes()
  @in_force_at.push(in_force_after(@in_force(), @motions[@decided].small_print, is_passed))
  @decided += 1
  @seconds_on_bill = 0.0
  @horse.is_in_mud = @in_force_at[@decided].has(:mud)
  @course.move_rocks(@decided, line_under(@in_force_at[@decided]))
  proof everyone_fits_moved_rocks(old self, @course)

  if @motions.get(@decided) is some(next) {
    @riders = having_heard(@riders, next, @in_force_at[@decided])
  }

  @reading = Reading { riders: @riders, horse: @horse, house_y: @house_y }
}

fn having_heard(riders: [Rider], motion: Motion, in_force: [Piece]) -> List<Rider> {
  riders.map(rider => Rider { ..rider, stance: motion.stance_of(rider.seat, in_force) })
}

// A vote can't be taken back, so it's too late to ride a bill again once anyone has voted on it.
pub fn Ride.second_chance(self) -> SecondChance {
  claim (result == :used) == (@ridden_again is not none)
  claim (result == :available)
    == (@ridden_again is none and every vote in @divisions[@current()].votes { vote is none })
  claim if @decided == rock_count { result != :available }

  if @ridden_again is not none { return :used }
  cast = @divisions[@current()].tally
  if cast.ayes + cast.noes > 0 { :votes_cast } else { :available }
}

// Goes back to the moment that the bill was read, if the second chance is available.
pub fn Ride.ride_again(edit self) {
  claim if old @second_chance() == :available {
    is_at_reading(self) and @ridden_again == some(@decided)
  } else {
    identical(self, old self)
  }

  // No bill is reopened, no vote is lost, and no small print comes or goes.
  claim @decided == old @decided and identical(@divisions, old @divisions)
  claim identical(@in_force_at, old @in_force_at) and identical(@course, old @course)

  if @second_chance() != :available { return }
  @riders = @reading.riders
  @horse = @reading.horse
  @house_y = @reading.house_y
  @seconds_on_bill = 0.0
  @ridden_again = @decided
}

pub fn Ride.is_over(self) -> Bool {
  // The record has an entry for each decided bill, so none is left out of it.
  claim result == (@decided == @motions.size)
  claim if result {
    every division in @divisions {
      every vote in division.votes { vote is not none }
    }
  }

  @decided == rock_count
}

pub fn Ride.in_force(self) -> [Piece] { @in_force_at[@decided] }

// The index of the bill that's before the House, or of the last one once the ride is over.
pub fn Ride.current(self) -> Int { min(@decided, rock_count - 1) }

// How the current bill would go, if those who have yet to vote kept to the side that they're on.
pub fn Ride.forecast(self) -> Tally {
  claim result.ayes + result.noes == house_size
  claim result.ayes == range_list(0, house_size).count(seat => @is_heading_for_aye(seat))

  var tally = Tally {}
  for seat, vote in @divisions[@current()].votes {
    invariant tally.ayes + tally.noes == seat
    invariant tally.ayes == range_list(0, seat).count(other => @is_heading_for_aye(other))

    tally.add(vote else side_of(@riders[seat].place, @course.lines[@current()]))
  }

  tally
}

// How long the middle of the House will take to reach the current rock, rounded up.
pub fn Ride.seconds_to_rock(self) -> Int {
  ((@divisions[@current()].rock - @house_y) / house_pace).ceil().to_int_clamped(low: 0)
}
