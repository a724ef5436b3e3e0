// What the player is told to bring about at a rock.
import json { Json }
import ./division { Division, Side }
import ./house { Seat, name_of }

// Two thirds of the House.
const landslide_ayes = 16

pub type Order = carry | defeat | landslide | dead_heat | persuade(seat: Seat, side: Side)
pub Order is Json

pub fn Order.wording(self) -> Text {
  match self {
    :carry => "Pass it"
    :defeat => "Defeat it"
    :landslide => "Pass it with {landslide_ayes} Ayes or more"
    :dead_heat => "Sink it with an exact tie"
    :persuade(seat, side) => "Get {name_of(seat)} to vote {side.label}"
  }
}

pub fn Order.names(self, seat: Seat) -> Bool { self is :persuade(target, _) and target == seat }

pub fn Order.is_met(self, division: Division) -> Bool {
  tally = division.tally
  match self {
    :carry => tally.passes()
    :defeat => not tally.passes()
    :landslide => tally.ayes >= landslide_ayes
    :dead_heat => tally.ayes == tally.noes
    :persuade(seat, side) => division.votes[seat] == some(side)
  }
}
