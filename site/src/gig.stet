// Everything about one dance that's settled before it's played.
import random

import ./bellows { drops_per_pint }
import ./cellar { brim, starting_depth }
import ./composer
import ./dance { Dance }
import ./leeway
import ./mode { Mode }
import ./performance { Performance, rehearse }
import ./planner
import ./titles
import ./tune { Note, Tune }

pub const last_number = 99_999

// A tune that yields less than this has too few long strokes to be any fun.
const least_drops_per_step = drops_per_pint * 5 / 4

// A dance and a number always give the same gig, so a link can name one.
pub type Number = Int where 1 <= it <= last_number

// The tunes that are offered first. They were picked for being kind to a beginner.
pub table house_number(dance: Dance) -> Number {
  :waltz => 3
  :march => 105
  :polka => 76
  :jig   => 111
  :reel  => 11
}

pub type Gig {
  pub readonly dance: Dance,
  pub readonly number: Number,
  pub readonly title: Text,
  pub readonly mode: Mode,
  // Whether the tune is played twice through. If so, its notes and its route cover both times.
  pub readonly is_twice: Bool = false,
  pub readonly notes: List<Note>,
  // The old hand's playing: the whole tune by its route, on time.
  pub readonly old_hand: Performance,
}
  // The sea does come in, and yet the dance can be finished without a slip.
  claim @old_hand.leak > 0 and @old_hand.ending() == :finished
  claim @old_hand.silent_ticks == 0 and every verdict in @old_hand.verdicts { verdict == :right }

  // It can be finished without perfect timing too.
  claim leeway.check(@old_hand, @dance) == :enough

// Drafts tunes until one is worth playing and passes rule 5. Every draft comes from the number's
// own stream, so a change to which drafts pass changes the tune that a link names.
pub fn Gig.new(dance: Dance, number: Number) -> Gig {
  var rng = random.stream(number, Int(dance))
  title = titles.make_up(edit rng)
  mode = composer.pick(edit rng, Mode.all)
  loop {
    if audition(composer.compose(dance, mode, edit rng), dance) is some(old_hand) {
      return Gig { dance, number, title, mode, notes: old_hand.tune.notes(), old_hand }
    }
  }
}

// The old hand's playing of a draft, with the leak that it's to have, or none if it won't do.
fn audition(tune: Tune, dance: Dance) -> Performance? {
  lifted = rehearse(tune, 0).pumped
  if lifted < least_drops_per_step * tune.steps.size { return none }

  for leak in reverse 1..=usual_leak(tune, dance, lifted) {
    old_hand = rehearse(tune, leak)
    match leeway.check(old_hand, dance) {
      :enough => return old_hand
      // The tune is kept, and its leak is eased a drop at a time, so by as little as will do.
      :only_after_first_press => {}
      // If a tune's long strokes all come late, even its route may flood before it reaches them.
      :too_little => return none
    }
  }

  none
}

// Over the whole tune, the sea fills the room that's left in the cellar, and also brings back the
// dance's share of what the route lifts. So a player has to lift about that share to finish.
fn usual_leak(tune: Tune, dance: Dance, lifted: Int) -> Int {
  room = brim - starting_depth
  share = lifted * dance.demand / 100
  (room + share) / tune.ticks()
}

// The same tune played twice as one dance, or none if neither of the two routes that are tried
// passes rule 5. A few such tunes, like reel no. 8712, do have some other route that would.
pub fn Gig.twice_through(self) -> Gig? {
  claim if result is some(twice) {
    twice.is_twice
      and twice.dance == @dance
      and twice.number == @number
      and twice.title == @title
      and twice.mode == @mode
      and twice.old_hand.tune.steps == @old_hand.tune.steps + @old_hand.tune.steps
      and twice.old_hand.leak == @old_hand.leak
  }

  // A route needn't end with the air that it began with, so it can't simply be repeated.
  steps = @old_hand.tune.steps + @old_hand.tune.steps

  // The route that lifts the most may lift it too late, where one that heeds the leak gets through.
  for heeded in [0, @old_hand.leak] {
    tune = try Tune.checked(steps, try planner.best_route(steps, leak: heeded))
    old_hand = rehearse(tune, @old_hand.leak)
    if leeway.check(old_hand, @dance) == :enough {
      return Gig { ..self, is_twice: true, notes: tune.notes(), old_hand }
    }
  }

  none
}

pub fn Gig.begin(self) -> Performance {
  // The player gets the very tune and leak that the route was checked against.
  claim identical(result.tune, @old_hand.tune)
    and result.leak == @old_hand.leak
    and result.tick == 0
  claim result.is_on_route() and result.pumped == 0 and result.verdicts.is_empty()

  Performance(@old_hand.tune, @old_hand.leak)
}

pub fn Gig.bar_count(self) -> Int { @old_hand.tune.steps.size / @dance.bar }
