// How a member takes being crowded.

pub const seconds_dug_in = 6.0

// A member puts up with this much crowding for ever. Any more makes them bristle.
const tolerated_crowding = 0.4

// `bristle` runs from 0 to 1, where the member digs in.
pub type Temper = willing(bristle: F64) | dug_in(seconds_left: F64)

pub fn Temper.after(self, seconds: F64, crowding: F64) -> Temper {
  match self {
    :dug_in(left) => if left > seconds { :dug_in(left - seconds) } else { :willing(0.0) }
    :willing(bristle) => {
      raised = bristle + (crowding - tolerated_crowding) * seconds
      if raised >= 1.0 { :dug_in(seconds_dug_in) } else { :willing(max(0.0, raised)) }
    }
  }
}

expect Temper.willing(0.5).after(100.0, 0.4) == :willing(0.5)
expect Temper.willing(0.5).after(2.0, 0.0) == :willing(0.0)
expect Temper.willing(0.5).after(1.0, 1.0) == :dug_in(6.0)
expect Temper.dug_in(6.0).after(5.0, 0.0) == :dug_in(1.0)
expect Temper.dug_in(1.0).after(1.0, 0.0) == :willing(0.0)
