// Everything that the House might be asked to decide.
import json { Json }

// `law` is what holds if the bill passes, and `otherwise` is how things stand if it fails.
pub data Bill { title: Text, law: Text, otherwise: Text }
pub Bill is Json

fn bill(title: Str, law: Str, otherwise: Str) -> Bill { Bill { title, law, otherwise } }

pub const bills: List<Bill> = [
  bill("Geese (Apologies)", "Every goose shall apologize in writing.", "The geese regret nothing."),
  bill(
    "Tuesday Abolition",
    "Monday shall be followed by a short rest.",
    "Tuesday will go ahead as planned.",
  ),
  bill("Hills (Direction)", "All hills shall go down.", "Half of all hills still go up."),
  bill(
    "Soup Silence",
    "No soup shall be audible from the next room.",
    "Soup may be as loud as it likes.",
  ),
  bill("Moon Licensing", "The moon shall carry a permit after dark.", "The moon remains at large."),
  bill(
    "Sock Reunion",
    "A lost sock shall write home once a month.",
    "Lost socks owe us no explanation.",
  ),
  bill(
    "Puddle Disclosure",
    "Each puddle shall declare its true depth.",
    "Puddles are entered at your own risk.",
  ),
  bill(
    "Cats (Doors)",
    "A cat shall choose either in or out.",
    "The cat is still thinking about it.",
  ),
  bill(
    "Second Breakfast",
    "Breakfast shall be held twice, to be sure.",
    "One breakfast must suffice.",
  ),
  bill(
    "Ghost Tenancy",
    "Ghosts shall pay a fair share of the rent.",
    "Haunting is still rent free.",
  ),
  bill(
    "Cheese Peerage",
    "Any cheese over ten years old shall be a duke.",
    "Old cheese remains a commoner.",
  ),
  bill(
    "Echo Reform",
    "An echo shall add something of its own.",
    "Echoes are unchanged. Unchanged.",
  ),
  bill(
    "Snail Speed Limit",
    "No snail shall overtake on a bend.",
    "Snails may go as fast as they dare.",
  ),
  bill(
    "Toast Landing",
    "Toast shall land with the butter up.",
    "Toast will land as it always has.",
  ),
  bill(
    "Rain (Notice)",
    "Rain shall give three days' notice.",
    "Rain may call without an appointment.",
  ),
  bill(
    "Beard Sanctuary",
    "Every long beard shall house one wren.",
    "The wrens must look elsewhere.",
  ),
  bill("Rooster Hours", "No rooster shall crow before ten.", "Dawn stays where it is."),
  bill(
    "Last Biscuit",
    "Somebody shall just take the last biscuit.",
    "The last biscuit is still on the plate.",
  ),
  bill(
    "Bagpipe Distance",
    "Bagpipes shall be played only in the next county.",
    "Bagpipes could be anywhere.",
  ),
  bill(
    "Sheep Census",
    "Sheep shall count themselves from now on.",
    "The census taker is still asleep.",
  ),
  bill(
    "Owl Questions",
    "Owls shall also ask what, when and why.",
    "Owls will pursue one line of inquiry.",
  ),
  bill(
    "Scarecrow Pensions",
    "A scarecrow may sit down at sixty.",
    "Scarecrows must stand until further notice.",
  ),
  bill("Fog Tidiness", "Fog shall be folded after use.", "Fog may be left lying about."),
  bill(
    "Equine Suffrage",
    "The horses shall be told what is going on.",
    "The horses are none the wiser.",
  ),
  bill(
    "Turnip Dignity",
    "Turnips shall be addressed as Sir.",
    "You may say what you like to a turnip.",
  ),
  bill(
    "Nap Protection",
    "A nap, once begun, shall be a national park.",
    "Nappers may still be asked to help.",
  ),
  bill("Staircase Honesty", "No staircase shall grow a step in the dark.", "Mind the last step."),
  bill("Wasp Purpose", "Each wasp shall explain what it is for.", "The wasps decline to comment."),
]
