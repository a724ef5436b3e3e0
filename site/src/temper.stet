// How a member takes being crowded.
import ./small_print { Piece }

// A member puts up with this much crowding for ever. Any more makes them bristle.
const tolerated_crowding = 0.4

// A member digs in when this would reach 1.
pub type Bristle = F64 where 0.0 <= it < 1.0
pub type Temper = willing(bristle: Bristle) | dug_in(seconds_left: F64)

fn seconds_dug_in(in_force: [Piece]) -> F64 {
  if in_force.has(:sulks) { 10.0 } else { 6.0 }
}

pub fn Temper.after(self, seconds: F64, crowding: F64, in_force: [Piece]) -> Temper {
  claim if 0.0 <= seconds <= 1.0 and 2.4 <= crowding <= 1e20 {
    is_provoked(self, result, 2.0 * seconds)
  }

  claim if 0.0 <= seconds <= 1.0 and crowding == 0.0 { is_no_crosser(self, result) }

  // Digging in always lasts its full time, and then ends.
  claim sits_out(self, result, seconds, in_force)

  match self {
    :dug_in(left) => if left > seconds { :dug_in(left - seconds) } else { :willing(0.0) }
    :willing(bristle) => {
      raised = bristle + (crowding - tolerated_crowding) * seconds
      if raised >= 1.0 { :dug_in(seconds_dug_in(in_force)) } else { :willing(max(0.0, raised)) }
    }
  }
}

// A member who digs in stays so for six seconds, or ten under Sulks, and is then calm. Only what's
// in force when they start counts.
pub spec fn sits_out(before: Temper, after: Temper, seconds: F64, in_force: [Piece]) -> Bool {
  if before is :dug_in(left) {
    if left > seconds {
      after is :dug_in(rest) and identical(rest, left - seconds)
    } else {
      after == :willing(0.0)
    }
  } else {
    if after is :dug_in(left) {
      left == if in_force.has(:sulks) { 10.0 } else { 6.0 }
    }
  }
}

// The member has dug in, or else has gone at least this much further toward it.
pub spec fn is_provoked(before: Temper, after: Temper, amount: F64) -> Bool {
  if before is :willing(was) and after is :willing(now) { was + amount - 1e-9 <= now }
}

// A willing member stays so, and gets no nearer to digging in.
pub spec fn is_no_crosser(before: Temper, after: Temper) -> Bool {
  if before is :willing(was) { after is :willing(now) and now <= was }
}

expect Temper.willing(0.5).after(100.0, 0.4, []) == :willing(0.5)
expect Temper.willing(0.5).after(2.0, 0.0, []) == :willing(0.0)
expect Temper.willing(0.5).after(1.0, 1.0, []) == :dug_in(6.0)
expect Temper.willing(0.5).after(1.0, 1.0, [:sulks]) == :dug_in(10.0)
expect Temper.dug_in(6.0).after(5.0, 0.0, []) == :dug_in(1.0)
expect Temper.dug_in(5.0).after(5.0, 0.0, [:sulks]) == :willing(0.0)
expect Temper.dug_in(9.0).after(8.0, 0.0, []) == :dug_in(1.0)
expect Temper.dug_in(1.0).after(1.0, 0.0, []) == :willing(0.0)
