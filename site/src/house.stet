// Who sits in the parliament. The members of a party are friends, and each party has one rival.

// The number is even, so that a vote can be tied.
pub const house_size = 24
const party_size = 4

pub type Seat = Int where 0 <= it < house_size
pub const seats: List<Seat> = List.filled_by(house_size, seat => seat)

pub table Party | title: Str {
  toppers       | "Old Toppers"
  jesters       | "Motley Front"
  admirals      | "Inland Admirals"
  wizards       | "Moderate Wizards"
  bakers        | "Upper Crust"
  gardeners     | "Grass Roots"
}

pub table rival_of(party: Party) -> Party {
  :toppers   => :jesters
  :jesters   => :toppers
  :admirals  => :wizards
  :wizards   => :admirals
  :bakers    => :gardeners
  :gardeners => :bakers
}

// Rivalry is mutual, and nobody is both a friend and a rival.
claim every party: Party {
  rival_of(rival_of(party)) == party and rival_of(party) != party
}

// Each party's members have neighboring seats.
const names: List<Text> = [
  "Lord Fetlock", "Lady Snaffle", "Sir Giles Harrumph", "Dame Prudence Stiff",
  "Mr. Tumble", "Ms. Jingle", "Dr. Pratfall", "Baron Wheeze",
  "Admiral Puddle", "Captain Drydock", "Commodore Ditch", "Bosun Moat",
  "Magus Perhaps", "Madam Fizzle", "Nigel the Beige", "Professor Poof",
  "Mrs. Crumpet", "Earl Bloomer", "Viscount Bap", "Miss Strudel",
  "Mr. Mulch", "Lady Marrow", "Old Tom Trowel", "Ms. Parsnip",
]

pub fn name_of(seat: Seat) -> Text { names[seat] }

pub fn party_of(seat: Seat) -> Party { Party.all[seat / party_size] }

expect Set.of(names).size == house_size and names.size == house_size
expect Party.all.size * party_size == house_size
expect (name_of(3), party_of(3)) == ("Dame Prudence Stiff", :toppers)
expect (name_of(4), party_of(4)) == ("Mr. Tumble", :jesters)
