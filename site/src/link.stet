// What the page's address says, which is also the link that's sent to a friend.
import router

import ./dance { Dance }
import ./gig { Gig, Number, house_number }

pub data Link { dance: Dance, number: Number, is_twice_through: Bool }

// A part that's missing, or makes no sense, is as it would be on a first visit.
pub fn in_address() -> Link {
  dance = Dance.from_name(router.query("dance") else "") else :waltz
  number = Number.of(router.query("tune")?.to_int() else 0) else house_number(dance)
  Link { dance, number, is_twice_through: router.query("times") == "2" }
}

pub fn Link.query(self) -> Href {
  if @is_twice_through {
    "?dance={@dance.name}&tune={@number}&times=2"
  } else {
    "?dance={@dance.name}&tune={@number}"
  }
}

// A tune that can't be played twice is played once.
pub fn Link.deal(self) -> Gig {
  once = Gig(@dance, @number)
  if @is_twice_through { once.twice_through() else once } else { once }
}
