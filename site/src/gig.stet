// Everything about one dance that's settled before it's played.
import random

import ./bellows { drops_per_pint, pints, ticks_per_step }
import ./cellar { brim, starting_depth }
import ./chart { Direction }
import ./composer
import ./dance { Dance }
import ./mode { Mode }
import ./performance { Performance, rehearse }
import ./planner
import ./titles
import ./tune { Note, Tune }

pub const last_number = 99_999

// A tune that yields less than this has too few long strokes to be any fun.
const least_drops_per_step = drops_per_pint * 5 / 4

// How early or late a good player may be.
const leeway_micros = 60_000

// A dance and a number always give the same gig, so a link can name one.
pub type Number = Int where 1 <= it <= last_number

// The tunes that are offered first. They were picked for being kind to a beginner.
pub table house_number(dance: Dance) -> Number {
  :waltz => 3
  :march => 105
  :polka => 76
  :jig   => 111
  :reel  => 11
}

pub type Gig {
  pub readonly dance: Dance,
  pub readonly number: Number,
  pub readonly title: Text,
  pub readonly mode: Mode,
  // Whether the tune is played twice through. If so, its notes and its route cover both times.
  pub readonly is_twice: Bool = false,
  pub readonly notes: List<Note>,
  // The old hand's playing: the whole tune by its route, on time.
  pub readonly old_hand: Performance,
}
  // The sea does come in, and yet the dance can be finished without a slip.
  claim @old_hand.leak > 0 and @old_hand.ending() == :finished
  claim @old_hand.silent_ticks == 0 and every verdict in @old_hand.verdicts { verdict == :right }

  // It can be finished without perfect timing too.
  claim has_leeway(@old_hand, @dance)

// Whether the route still reaches the end if every press and release is a little early, or late.
fn has_leeway(old_hand: Performance, dance: Dance) -> Bool {
  has_leeway_in_turns(old_hand, dance) and has_leeway_at_start(old_hand, dance)
}

// This player takes up the first stroke during the count-in, and so begins it on time.
fn has_leeway_in_turns(old_hand: Performance, dance: Dance) -> Bool {
  opening = old_hand.tune.route[0]
  finishes_with_lag(old_hand, dance, -leeway_micros, opening)
    and finishes_with_lag(old_hand, dance, leeway_micros, opening)
}

// This one holds nothing during the count-in, and is late with the first press too.
fn has_leeway_at_start(old_hand: Performance, dance: Dance) -> Bool {
  finishes_with_lag(old_hand, dance, leeway_micros, :pull)
}

// The bellows go the `opening` way until the player takes up the route.
fn finishes_with_lag(old_hand: Performance, dance: Dance, micros: Int, opening: Direction) -> Bool {
  route = old_hand.tune.route

  // A turn counts for the whole of the tick that it's made in.
  lag = micros.floor_div(dance.tick_micros)
  var trial = Performance(old_hand.tune, old_hand.leak)
  while trial.ending() is none {
    step = (trial.tick - lag).floor_div(ticks_per_step)
    trial.play(if step < 0 { opening } else { route[min(step, route.size - 1)] })
  }

  trial.ending() == :finished
}

pub fn Gig.new(dance: Dance, number: Number) -> Gig {
  var rng = random.stream(number, Int(dance))
  title = titles.make_up(edit rng)
  mode = composer.pick(edit rng, Mode.all)
  loop {
    tune = composer.compose(dance, mode, edit rng)
    best = rehearse(tune, 0).pumped
    leak = (brim - starting_depth + best * dance.demand / 100) / tune.ticks()
    if best < least_drops_per_step * tune.steps.size or leak <= 0 { continue }

    // If a tune's long strokes all come late, even its route may be flooded before it reaches them,
    // and another is drafted. But if only a late first press floods it, the leak is eased by as
    // little as will do, since another draft would change the melody that a link names.
    for eased in reverse 1..=leak {
      old_hand = rehearse(tune, eased)
      if old_hand.ending() != :finished or not has_leeway_in_turns(old_hand, dance) { break }
      if has_leeway_at_start(old_hand, dance) {
        return Gig { dance, number, title, mode, notes: tune.notes(), old_hand }
      }
    }
  }
}

// The same tune played twice as one dance. Some tunes have no route that lasts that long.
pub fn Gig.twice_through(self) -> Gig? {
  claim if result is some(twice) {
    twice.is_twice
      and twice.dance == @dance
      and twice.number == @number
      and twice.title == @title
      and twice.mode == @mode
      and twice.old_hand.tune.steps == @old_hand.tune.steps + @old_hand.tune.steps
      and twice.old_hand.leak == @old_hand.leak
  }

  // A route needn't end with the air that it began with, so it can't simply be repeated.
  steps = @old_hand.tune.steps + @old_hand.tune.steps

  // The route that lifts the most may lift it too late, where one that heeds the leak gets through.
  for heeded in [0, @old_hand.leak] {
    tune = try Tune.checked(steps, try planner.best_route(steps, leak: heeded))
    old_hand = rehearse(tune, @old_hand.leak)
    if old_hand.ending() == :finished and has_leeway(old_hand, @dance) {
      return Gig { ..self, is_twice: true, notes: tune.notes(), old_hand }
    }
  }

  none
}

pub fn Gig.begin(self) -> Performance {
  // The player gets the very tune and leak that the route was checked against.
  claim identical(result.tune, @old_hand.tune)
    and result.leak == @old_hand.leak
    and result.tick == 0
  claim result.is_on_route() and result.pumped == 0 and result.verdicts.is_empty()

  Performance(@old_hand.tune, @old_hand.leak)
}

pub fn Gig.bar_count(self) -> Int { @old_hand.tune.steps.size / @dance.bar }

pub type Star = finish | melody | water

// The second star takes 95% of the notes.
pub fn Gig.notes_for_star(self) -> Int { (@notes.size * 95).ceil_div(100) }

// The third takes 90% of the old hand's whole pints, rounded down to a whole pint.
pub fn Gig.pints_for_star(self) -> Int { pints(@old_hand.pumped) * 90 / 100 }

pub fn Gig.stars(self, performance: Performance) -> List<Star> {
  spec is_finished = performance.ending() == :finished
  spec right_notes = performance.verdicts.count(verdict => verdict == :right)
  spec own_pints = performance.pumped / drops_per_pint
  spec old_hands_pints = @old_hand.pumped / drops_per_pint
  claim result.has(:finish) == is_finished
  claim result.has(:melody) == (is_finished and right_notes * 100 >= @notes.size * 95)

  // The rounding forgives a player who is short of 90% by less than a pint.
  claim result.has(:water) == (is_finished and (own_pints + 1) * 100 > old_hands_pints * 90)

  if performance.ending() != :finished { return [] }
  Star.all.filter(star => match star {
    :finish => true
    :melody => performance.right_notes() >= @notes_for_star()
    :water => pints(performance.pumped) >= @pints_for_star()
  })
}
