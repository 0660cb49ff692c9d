// Where the player is. The page is always in just one of these places.
import ./performance { Performance }
import ./practice { Practice }

// The old hand plays by the tune's own route.
pub type Player = you | old_hand

pub type Pace = playing | paused

pub type Place =
  // The opening card.
  | welcome
  // The whole tune, from its count-in on.
  | dance(Player, Pace)
  // The moment between a dance's last tick and its result.
  | ending(Player)
  | result(Player)
  // This lasts from Practise until Stop practising.
  | practice(Practice, Stage)

pub type Stage =
  // The bars are being chosen. If that's after a dance, its figures and its drawing stay in view.
  | choosing(is_after_dance: Bool)
  | own_lap(Pace)
  | old_hands_lap(Pace, SetAside)

// What to go back to after the old hand's lap.
pub data SetAside { stage: Stage, performance: Performance }

pub fn Place.player(self) -> Player {
  match self {
    :dance(player, _) | :ending(player) | :result(player) => player
    :practice(_, :old_hands_lap(_, _)) => :old_hand
    :welcome | :practice(_, :choosing(_) | :own_lap(_)) => :you
  }
}

// This is none unless a dance or a lap has begun, and is yet to end.
pub fn Place.pace(self) -> Pace? {
  match self {
    :dance(_, pace) | :practice(_, :own_lap(pace) | :old_hands_lap(pace, _)) => pace
    :welcome | :ending(_) | :result(_) | :practice(_, :choosing(_)) => none
  }
}

pub fn Place.set_pace(edit self, next: Pace) {
  match edit self {
    :dance(_, pace) | :practice(_, :own_lap(pace) | :old_hands_lap(pace, _)) => pace = next
    :welcome | :ending(_) | :result(_) | :practice(_, :choosing(_)) => {}
  }
}

// A pause doesn't count, or a double click on Pause could land on New tune.
pub fn Place.offers_other_tunes(self) -> Bool {
  self is :welcome | :result(_) | :practice(_, :choosing(_))
}

// Whether the drawing of a whole dance takes the place of the roll.
pub fn Place.shows_review(self) -> Bool { self is :result(_) | :practice(_, :choosing(true)) }
