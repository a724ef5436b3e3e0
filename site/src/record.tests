import ./helpers { record_of_day, saved_day }
import ./horse { Reins }
import ./wording { consequence_of, verdict_of }

test "a bill is printed only once it's decided, and a tie is printed as a failure" {
  var ride = Ride(1)
  while ride.decided == 0 {
    expect entries_of(ride).is_empty()
    ride.advance(0.05, Reins { gait: :trot })
  }

  [entry] = entries_of(ride) else panic("one bill has been decided")
  expect verdict_of(entry) == "Failed on a tie, 12–12"
  expect consequence_of(entry) == ride.motions[0].bill.otherwise
  expect entry.ayes == seats.filter(seat => ride.motions[0].stances[seat].opinion.side == :aye)
  expect entry.turned.is_empty() and not entry.is_order_met
}

test "a ride has a record only once its seventh bill is decided" {
  var ride = Ride(5)
  while ride.decided < 7 {
    expect record_of(ride) is none
    ride.advance(0.05, Reins {})
  }

  expect record_of(ride) == Record { day: 5, entries: entries_of(ride) }
}

test "a record is the same after it's been saved and read again" {
  record = record_of_day(each(1, 2, 3, Int.max_value()))
  expect record.entries.any(entry => not entry.turned.is_empty())
  expect json.try_decode<Record>(json.encode(record)) == some(record)
}

// This is saved as a Record is, but can hold anything.
data Forgery { day: Int, entries: List<Entry> }
Forgery is Json

type Damage =
  | on_both_sides
  | on_both_in_place_of_another
  | on_neither_side
  | listed_twice
  | turned_twice
  | wrong_verdict
  | wrong_outcome
  | piece_added
  | terms_missing
  | bill_repeated
  | rock_missing
  | rock_added
  | no_such_day

fn Forgery.suffer(edit self, damage: Damage, rock: Int) {
  entry = @entries[rock]
  match damage {
    :on_both_sides => @entries[rock].noes.push(entry.ayes[0])
    :on_both_in_place_of_another => @entries[rock].noes[0] = entry.ayes[0]
    :on_neither_side => @entries[rock].noes = entry.noes[1..]
    :listed_twice => @entries[rock].noes.push(entry.noes[0])
    :turned_twice => @entries[rock].turned = [5, 5]
    :wrong_verdict => @entries[rock].is_passed = not entry.is_passed
    :wrong_outcome => @entries[rock].is_order_met = not entry.is_order_met
    :piece_added => @entries[rock].in_force = (entry.in_force else []) + [:sulks]
    :terms_missing => @entries[rock].in_force = none
    :bill_repeated => @entries[rock].bill = @entries[(rock + 1) % 7].bill
    :rock_missing => _ = @entries.remove(rock)
    :rock_added => @entries.push(Entry { ..entry, bill: Bill { ..entry.bill, title: "Eighth" } })
    :no_such_day => @day = -rock
  }
}

test "a record that's damaged at any rock can't be read" {
  whole = Forgery { day: 1, entries: record_of_day(1).entries }
  expect json.try_decode<Record>(json.encode(whole)) is not none
  for damage in Damage.all {
    for rock in 0..7 {
      var forgery = copy whole
      forgery.suffer(damage, rock)
      expect json.try_decode<Record>(json.encode(forgery)) is none
    }
  }
}

test "a record can't be read if it's cut short, lacks a part, or names a seat outside the House" {
  text = saved_day(1)
  for size in 0..text.size {
    expect json.try_decode<Record>(text.first_bytes(size)) is none
  }

  for field in [
    "day", "bill", "law", "order", "ayes", "turned", "is_passed", "is_order_met", "small_print",
    "in_force",
  ] {
    expect json.try_decode<Record>(text.replace("\"{field}\"", "\"other\"")) is none
  }

  expect json.try_decode<Record>(text.replace(`"fog"`, `"hail"`)) is none
  expect json.try_decode<Record>(text.replace("23]", "24]")) is none
  expect json.try_decode<Record>(text.replace(`"persuade":[3,`, `"persuade":[24,`)) is none
}
