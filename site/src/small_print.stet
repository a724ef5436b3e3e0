// The small print that a bill can carry, which changes the ride if the bill passes.
import json { Json }

// A summary is short enough for one line of a phone's board, after the title.
pub table Piece | title: Str  | summary: Str {
  long_whip     | "Long Whip" | "Members shy from further off."
  fog           | "Fog"       | "Only nearby arrows show."
  mud           | "Mud"       | "Your horse turns wider."
  boundary      | "Boundary"  | "Later rocks move to the right."
  free_vote     | "Free Vote" | "Two members rebel on each bill."
  sulks         | "Sulks"     | "Digging in lasts longer."
  repeal        | "Repeal"    | "All small print ends."
}

pub Piece is Json

pub table explanation_of(piece: Piece) -> Str {
  :long_whip => "Members edge away from you within 8 meters, in place of 6."
  :fog       => "A member's arrows show only within your pale circle."
  :mud       => "Every gait's turning circle is half as wide again."
  :boundary  => "The rocks and the dashed line stand 3 meters right of the middle."
  :free_vote => "On each bill, one Aye and one No turn against their friends."
  :sulks     => "Digging in lasts ten seconds, in place of six."
  :repeal    => "All small print in force ends."
}

// As in "Fog, Mud and Sulks".
pub fn titles_of(pieces: [Piece]) -> Text {
  titles = pieces.map(piece => Text(piece.title))
  if titles.size < 2 { return titles.join("") }
  "{titles[..titles.size - 1].join(", ")} and {titles[titles.size - 1]}"
}

expect titles_of([:fog]) == "Fog" and titles_of([:fog, :mud]) == "Fog and Mud"
expect titles_of([:sulks, :long_whip, :mud]) == "Sulks, Long Whip and Mud"

// What's in force once a bill has been decided, oldest first.
pub fn in_force_after(before: [Piece], small_print: Piece?, is_passed: Bool) -> List<Piece> {
  claim follows(before, result, small_print, is_passed)

  piece = small_print else return before
  if not is_passed { return before }
  if piece == :repeal { [] } else { before + [piece] }
}

// The same rule, told a piece at a time. A saved Gazette is checked against it too.
pub fn follows(before: [Piece], after: [Piece], small_print: Piece?, is_passed: Bool) -> Bool {
  enacted = if is_passed { small_print } else { none }
  Piece.all.all(
    piece => after.has(piece)
      == (enacted != some(:repeal) and (before.has(piece) or enacted == some(piece)))
  )
}
