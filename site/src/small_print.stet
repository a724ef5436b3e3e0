// The small print that a bill can carry, which changes the ride if the bill passes.

pub table Piece | title: Str {
  long_whip     | "Long Whip"
  fog           | "Fog"
  mud           | "Mud"
  boundary      | "Boundary"
  free_vote     | "Free Vote"
  sulks         | "Sulks"
  repeal        | "Repeal"
}

// What's in force once a bill has been decided, oldest first.
pub fn in_force_after(before: [Piece], small_print: Piece?, is_passed: Bool) -> List<Piece> {
  claim follows(before, result, small_print, is_passed)

  piece = small_print else return before
  if not is_passed { return before }
  if piece == :repeal { [] } else { before + [piece] }
}

pub spec fn follows(before: [Piece], after: [Piece], small_print: Piece?, is_passed: Bool) -> Bool {
  every piece: Piece {
    after.has(piece)
      == if is_passed and small_print == some(Piece.repeal) {
        false
      } else {
        before.has(piece) or (is_passed and small_print == some(piece))
      }
  }
}
