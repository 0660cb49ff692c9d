// Chooses the tune that's on the page, and keeps the address in step with it.
import router

import ./dance { Dance }
import ./gig { house_number, last_number }
import ./link { Link }
import ./session

// This includes the Twice through switch, which stays on through a tune that plays only once.
pub var chosen = link.in_address()

pub live is_once_only = @chosen.is_twice_through and not session.current.is_twice

pub fn choose_dance(dance: Dance) {
  if dance != @chosen.dance {
    choose(Link { ..@chosen, dance, number: house_number(dance) })
  }
}

pub fn choose_new_tune() {
  loop {
    choose(Link { ..@chosen, number: 1 + Random.below(last_number) })
    if not @is_once_only { return }
  }
}

pub fn toggle_twice_through() {
  choose(Link { ..@chosen, is_twice_through: not @chosen.is_twice_through })
}

fn choose(next: Link) {
  @chosen = next
  session.load(next.deal())
  router.replace(next.query())
}

// A link may have switched it on with its parts in another order, or with some left out.
task tidy_address {
  if @chosen.is_twice_through { router.replace(@chosen.query()) }
}
