// How the boards and the Gazette put a record into words.
import ./record { Entry }
import ./small_print { titles_of }

// The Ayes always come first, as they do on the trail.
pub fn verdict_of(entry: Entry) -> Text {
  figures = "{entry.ayes.size}–{entry.noes.size}"
  if entry.is_passed { return "Passed {figures}" }
  if entry.ayes.size == entry.noes.size { "Failed on a tie, {figures}" } else { "Failed {figures}" }
}

pub fn consequence_of(entry: Entry) -> Str {
  if entry.is_passed { entry.bill.law } else { entry.bill.otherwise }
}

// What the bill did to the small print, if it had any and passed.
pub fn change_in_force(entry: Entry) -> Text? {
  if not entry.is_passed { return none }
  (piece, before) = (try entry.small_print, try entry.in_force)
  if piece != :repeal { return "{piece.title} is now in force" }
  if before.is_empty() { "There was nothing to repeal" } else { "Repealed: {titles_of(before)}" }
}

pub table rank_for(orders_met: Int) -> Str {
  0     => "Passenger"
  1..=2 => "Stable Hand"
  3..=4 => "Junior Whip"
  5..=6 => "Chief Whip"
  else  => "Master of the Horse"
}
