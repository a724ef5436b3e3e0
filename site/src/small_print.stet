// The small print that a bill can carry, which changes the ride if the bill passes.

pub table Piece | title: Str {
  long_whip     | "Long Whip"
  fog           | "Fog"
  mud           | "Mud"
  boundary      | "Boundary"
  free_vote     | "Free Vote"
  sulks         | "Sulks"
  repeal        | "Repeal"
}
