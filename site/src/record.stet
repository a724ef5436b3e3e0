// The record of a day's ride, as it's saved and checked. wording.stet puts it into words.
import json { Json }
import ./agenda { Motion }
import ./bills { Bill }
import ./division { Division, Side }
import ./house { Seat, house_size, seats }
import ./order { Order }
import ./ride { Ride }
import ./small_print { Piece, follows }
import ./trail { rock_count }

// `turned` has those who voted against their own opinion. `in_force` is what governed the rock, and
// is none in a Gazette that was kept before bills had small print.
pub data Entry {
  bill: Bill,
  order: Order,
  ayes: List<Seat>,
  noes: List<Seat>,
  turned: List<Seat>,
  is_passed: Bool,
  is_order_met: Bool,
  small_print: Piece? = none,
  in_force: List<Piece>? = none,
}

pub Entry is Json

// All that a Gazette prints. It stands alone, with no need of the ride or of the day's agenda.
// Saved text that breaks one of these rules can't be read as a Record.
pub type Record { pub readonly day: Int, pub readonly entries: List<Entry> }
  where day >= 1 and has_distinct_bills(entries)
  claim @entries.size == rock_count
  claim every entry in @entries { is_consistent(entry) }
  // Only an older Gazette doesn't say what was in force, and then it has no small print at all.
  claim (every entry in @entries { entry.small_print is none and entry.in_force is none })
    or every index, entry in @entries { has_due_pieces_in_force(entry, @entries[..index]) }

pub Record is Json

fn has_distinct_bills(entries: [Entry]) -> Bool {
  Set.of(entries.map(entry => entry.bill.title)).size == entries.size
}

// Each member is listed once, and the verdicts on the bill and on the order follow from the lists.
fn is_consistent(entry: Entry) -> Bool {
  entry.ayes.size + entry.noes.size == house_size
    and seats.all(seat => entry.ayes.has(seat) != entry.noes.has(seat))
    and seats.all(seat => entry.turned.count(other => other == seat) <= 1)
    and entry.is_passed == (entry.ayes.size > entry.noes.size)
    and entry.is_order_met == shows_order_met(entry)
}

// Nothing is in force at the first rock, and what is at each other follows from the bill before it.
fn has_due_pieces_in_force(entry: Entry, earlier: [Entry]) -> Bool {
  in_force = entry.in_force else return false
  last = earlier.last() else return in_force.is_empty()
  before = last.in_force else return false
  follows(before, in_force, last.small_print, last.is_passed)
}

// A Gazette that's kept is the same when it's read again.
pub proof fn reads_back(record: Record) {
  claim json.try_decode<Record>(json.encode(record)) == some(record)
}

// There's no record until the ride is over.
pub fn record_of(ride: Ride) -> Record? {
  claim (result is none) == (ride.decided < 7)
  claim if result is some(record) {
    record.day == ride.day and record.entries.size == 7 and every index, entry in record.entries {
      matches(entry, ride.divisions[index])
        and reports(entry, ride.motions[index], ride.in_force_at[index])
    }
  }

  if ride.is_over() { Record { day: ride.day, entries: entries_of(ride) } } else { none }
}

// The record has an entry for each bill that's been decided, and each matches the count at its
// rock.
pub fn entries_of(ride: Ride) -> List<Entry> {
  claim result.size == ride.decided
  claim every index, entry in result { matches(entry, ride.divisions[index]) }
  claim every index, entry in result {
    reports(entry, ride.motions[index], ride.in_force_at[index])
  }

  claim every entry in result { is_consistent(entry) }

  // Nobody is listed on both sides, or on neither.
  claim every entry in result {
    every seat: Seat { entry.ayes.has(seat) != entry.noes.has(seat) }
  }

  // Nothing becomes law without the names of more than half the House.
  claim every entry in result { entry.is_passed == (entry.ayes.size >= 13) }

  List.filled_by(
    ride.decided,
    index => entry_for(ride.motions[index], ride.divisions[index], ride.in_force_at[index]),
  )
}

spec fn matches(entry: Entry, division: Division) -> Bool {
  entry.ayes.size == division.tally.ayes
    and entry.noes.size == division.tally.noes
    and every seat: Seat {
      entry.ayes.has(seat) == (division.votes[seat] == some(Side.aye))
        and entry.noes.has(seat) == (division.votes[seat] == some(Side.no))
    }
}

// An entry has its own rock's bill, small print and order, and what was in force there. What it
// says of the order and of who was turned can be checked against the names that it lists.
spec fn reports(entry: Entry, motion: Motion, in_force: [Piece]) -> Bool {
  entry.bill == motion.bill
    and entry.small_print == motion.small_print
    and entry.in_force is some(listed)
    and listed == in_force
    and entry.order == motion.order
    and entry.is_order_met == shows_order_met(entry)
    and entry.turned == seats.filter(
      seat => lists(entry, seat, motion.stance_of(seat, in_force).opinion.side.opposite())
    )
}

fn lists(entry: Entry, seat: Seat, side: Side) -> Bool {
  if side == :aye { entry.ayes.has(seat) } else { entry.noes.has(seat) }
}

fn shows_order_met(entry: Entry) -> Bool {
  match entry.order {
    :carry => entry.ayes.size >= 13
    :defeat => entry.noes.size >= 12
    :landslide => entry.ayes.size >= 16
    :dead_heat => entry.ayes.size == 12
    :persuade(seat, side) => lists(entry, seat, side)
  }
}

fn entry_for(motion: Motion, division: Division, in_force: [Piece]) -> Entry {
  require division.is_complete()
  claim matches(result, division) and result.is_passed == division.tally.passes()
  claim reports(result, motion, in_force)
  claim every seat: Seat { result.turned.count(other => other == seat) <= 1 }
  claim is_consistent(result)

  prove every seat: Seat { division.votes[seat] is not none }
  prove every seat: Seat { seats.count(other => other == seat) == 1 } by { cases seat }
  Entry {
    bill: motion.bill,
    order: motion.order,
    ayes: voters(division, :aye),
    noes: voters(division, :no),
    turned: seats.filter(
      seat => division.votes[seat] != some(motion.stance_of(seat, in_force).opinion.side)
    ),
    is_passed: division.tally.passes(),
    is_order_met: motion.order.is_met(division),
    small_print: motion.small_print,
    in_force,
  }
}

fn voters(division: Division, side: Side) -> List<Seat> {
  claim result.size == division.votes.count(vote => vote == some(side))
  claim every seat: Seat { result.has(seat) == (division.votes[seat] == some(side)) }

  var found = List<Seat>()
  for seat, vote in division.votes {
    if vote == some(side) { found.push(seat) }
  }

  found
}

pub fn count_orders_met(entries: [Entry]) -> Int { entries.count(entry => entry.is_order_met) }

pub fn Entry.vote_of(self, seat: Seat) -> Side {
  claim if @ayes.has(seat) != @noes.has(seat) { lists(self, seat, result) }

  if @ayes.has(seat) { :aye } else { :no }
}
