// A division is the vote at one rock. This file is the only place where a vote can be cast.
import json { Json }
import ./house { house_size }
import ./vector { Vector }

pub table Side | label: Str | direction: F64 {
  aye          | "Aye"      | -1.0
  no           | "No"       | 1.0
}

pub Side is Json

pub fn Side.opposite(self) -> Side {
  claim result != self

  if self == :aye { :no } else { :aye }
}

// The Ayes are to the left of the line that the rock stands on.
pub fn side_of(place: Vector, line: F64) -> Side {
  claim (result == :aye) == (place.x < line)

  if place.x < line { :aye } else { :no }
}

pub data Tally { ayes: Int = 0, noes: Int = 0 }

pub fn Tally.passes(self) -> Bool {
  claim result == (2 * @ayes > @ayes + @noes)
  claim if @ayes == @noes { not result }

  @ayes > @noes
}

pub fn Tally.add(edit self, side: Side) {
  match side {
    :aye => @ayes += 1
    :no => @noes += 1
  }
}

// `rock` is how far along the trail the rock stands. `votes` has an entry for each seat, which is
// none until that member gets there.
pub type Division {
  pub readonly rock: F64,
  pub readonly votes: List<Side?>,
  pub readonly tally: Tally,
}
  claim @votes.size == house_size
  claim @tally.ayes == @votes.count(vote => vote == some(Side.aye))
  claim @tally.noes == @votes.count(vote => vote == some(Side.no))
  // Nobody is counted twice, or left out.
  claim @tally.ayes + @tally.noes + @votes.count(vote => vote is none) == house_size

pub fn Division.new(rock: F64) -> Division {
  claim every vote in result.votes { vote is none }

  Division { rock, votes: List.filled(house_size, none), tally: Tally {} }
}

// A vote that's been cast stands. Otherwise a member votes on reaching the rock, and no sooner, for
// the side that they're on.
pub spec fn is_counted(before: Side?, after: Side?, place: Vector, rock: F64, line: F64) -> Bool {
  if before is not none {
    after == before
  } else if place.y >= rock {
    after == some(if place.x < line { Side.aye } else { Side.no })
  } else {
    after is none
  }
}

// Takes the vote of everyone who has just reached the rock. `places` says where each member is, and
// `line` how far right of the trail's middle the rock stands.
pub fn Division.count(edit self, places: [Vector], line: F64) {
  require places.size == house_size
  claim identical(@rock, old @rock)
  claim if old @is_complete() { @tally == old @tally }
  claim every seat in 0..house_size {
    is_counted(old @votes[seat], @votes[seat], places[seat], @rock, line)
  }

  for seat, place in places {
    if @votes[seat] is none and place.y >= @rock {
      @votes[seat] = side_of(place, line)
      @tally.add(side_of(place, line))
    }
  }
}

pub fn Division.is_complete(self) -> Bool {
  claim result == every vote in @votes { vote is not none }

  @tally.ayes + @tally.noes == house_size
}
