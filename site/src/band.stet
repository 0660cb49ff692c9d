// Tells the loudspeaker what has changed at each tick.
import ./bellows { ticks_per_step }
import ./dance { Dance }
import ./gig { Gig }
import ./performance { Ending, Performance }
import ./saved
import ./speaker { Speaker }
import ./voicing { Voicing, voicing }

var sounding = Voicing {}

task obey_mute {
  restart on saved.is_muted

  Speaker.set_muted(saved.is_muted)
}

pub fn count(dance: Dance, ticks_left: Int, time: F64) {
  if ticks_left % (dance.beat * ticks_per_step) == 0 { Speaker.make(:count, time) }
}

pub fn follow(gig: Gig, performance: Performance, time: F64) {
  sound(voicing(performance, gig.dance, gig.mode.bass_key), time)
  if performance.tick % 10 == 0 { Speaker.pour(performance.gush()) }
  if performance.tick % (gig.dance.cell * ticks_per_step) == 1 { Speaker.make(:stomp, time) }
}

pub fn finish(ending: Ending, time: F64) {
  hush(time)
  match ending {
    :finished => Speaker.make(:applause, time)
    :flooded => Speaker.make(:wave, time)
    :deserted => {}
  }
}

pub fn hush(time: F64) {
  sound(Voicing {}, time)
  Speaker.pour(0.0)
}

fn sound(next: Voicing, time: F64) {
  if next.right_hand != @sounding.right_hand { Speaker.press(:right, next.right_hand, time) }
  if next.left_hand != @sounding.left_hand { Speaker.press(:left, next.left_hand, time) }
  @sounding = next
}
