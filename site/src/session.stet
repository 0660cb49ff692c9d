// The dance that's on the page, and the clock that drives it.
import router

import ./band
import ./bellows { ticks_per_step }
import ./chart { Direction }
import ./dance { Dance }
import ./gig { Gig, Number, house_number, last_number }
import ./passage { Bars, Passage }
import ./performance { Performance }
import ./practice { Practice, Speed }
import ./saved
import ./speaker { Speaker }
import ./suggestion

// If the page freezes for longer than this, the tune waits for it.
const longest_frame_ms = 250.0

pub type Phase = ready | playing | paused | ending | over

// The old hand plays by the tune's own plan.
pub type Player = you | old_hand

// Something that's holding the bellows in. They open again only once every grip has let go.
pub type Grip = key(Text) | pointer(Int)

data Place { phase: Phase, performance: Performance }

// This is the switch. It stays on through a tune that can only be played once.
pub var is_twice_through = router.query("times") == "2"

pub var current = gig_in_address()
pub var performance = @current.begin()
pub var phase = Phase.ready
pub var player = Player.you

// This is set from Practise until Stop practising. The bars are first chosen in the phase that
// Practise was pressed in, so a dance that's over keeps its drawing until a lap starts.
pub var practice: Practice? = none

// What to go back to, while the old hand plays a lap.
var set_aside: Place? = none

// The ticks that are left before the tune starts, or goes on after a pause.
pub var count_in = full_count_in()

// These follow the player's hands in every phase, since a key may be held right through a pause.
var grips: List<Grip> = []

// The time of the latest tick, on the frames' clock.
var ticked_at: F64? = none

pub live is_once_only = @is_twice_through and not @current.is_twice

pub live direction = match @player {
  :you => if @grips.is_empty() { Direction.pull } else { Direction.push }
  :old_hand if @performance.ending() is none => @performance.planned_direction()
  :old_hand => @performance.bellows.direction
}

// Where the playhead is in the tune, in ticks.
pub live playhead = @performance.tick - @count_in

// The same in beats, for whatever moves in time to the music.
pub live beats = F64(@playhead) / F64(@current.dance.beat * ticks_per_step)

pub live is_under_way = @phase == :playing and @count_in == 0
pub live is_sounding = @is_under_way and @performance.heard is not none
pub live pressed_key = if @is_under_way { @performance.fingered } else { none }

fn gig_in_address() -> Gig {
  dance = Dance.from_name(router.query("dance") else "") else :waltz
  number = Number.of(router.query("tune")?.to_int() else 0) else house_number(dance)
  deal(dance, number)
}

fn deal(dance: Dance, number: Number) -> Gig {
  once = Gig(dance, number)
  if @is_twice_through { once.twice_through() else once } else { once }
}

// How the address, and a link to this tune, end.
pub fn query() -> Href {
  if @is_twice_through {
    "?dance={@current.dance.name}&tune={@current.number}&times=2"
  } else {
    "?dance={@current.dance.name}&tune={@current.number}"
  }
}

fn full_count_in() -> Int { @current.dance.count_in_steps() * ticks_per_step }

pub fn includes_bar(bar: Int) -> Bool { @practice?.passage.bars.has(bar) else true }

pub fn choose(dance: Dance) {
  if dance != @current.dance { load(dance, house_number(dance)) }
}

pub fn choose_new_tune() {
  loop {
    load(@current.dance, 1 + Random.below(last_number))
    if not @is_once_only { return }
  }
}

pub fn toggle_twice_through() {
  @is_twice_through = not @is_twice_through
  load(@current.dance, @current.number)
}

fn load(dance: Dance, number: Number) {
  @current = deal(dance, number)
  stop()
  router.replace(query())
}

// A link may have switched it on with its parts in another order, or with some left out.
task tidy_address {
  if @is_twice_through { router.replace(query()) }
}

pub fn stop() {
  pause()
  @practice = none
  @set_aside = none
  rewind()
  @player = :you
  @phase = :ready
}

pub fn start(by: Player = :you) {
  stop()
  @player = by
  resume()
}

// Starts the dance, or the lap, from its top.
pub fn start_over() {
  rewind()
  resume()
}

fn rewind() {
  @performance = @practice?.passage.opening else @current.begin()
  @count_in = full_count_in()
}

pub fn offer_practice() {
  bars = if @phase == :over {
    suggestion.after(@current, @performance)
  } else {
    suggestion.first_bars
  }

  choose_practice(bars, :three_quarters)
}

pub fn choose_practice(bars: Bars, speed: Speed) {
  @practice = Practice(Passage(@current, bars), speed)
  if @phase != :over { rewind() }
}

pub fn watch_lap() {
  @set_aside = Place { phase: @phase, performance: @performance }
  @player = :old_hand
  start_over()
}

pub fn stop_watching() {
  place = @set_aside.take() else return stop()
  pause()
  @phase = place.phase
  @performance = place.performance
  @player = :you
}

pub fn pause() {
  if @phase != :playing { return }
  band.hush(@ticked_at else 0.0)
  @count_in = full_count_in()
  @phase = :paused
}

pub fn resume() {
  Speaker.wake()
  @ticked_at = none
  @phase = :playing
}

// The tune first catches up to the event, so that a turn lands when it was made and not at a frame.
pub fn hold(grip: Grip, time: F64) {
  // A held key's repeats aren't turns, and would hurry the tune through a freeze.
  if @grips.has(grip) { return }
  catch_up(time)
  @grips.push(grip)
}

pub fn let_go(grip: Grip, time: F64) {
  catch_up(time)
  @grips.retain(other => other != grip)
}

// For when an open list or the browser's menu takes the input. A release there is never reported.
pub fn let_go_of_all(time: F64) {
  catch_up(time)
  @grips = []
}

task keep_time {
  run while @phase == :playing

  loop { catch_up(await Window.next_frame()) }
}

// The result waits a moment, so that one press too many doesn't land on its buttons.
task show_result {
  run while @phase == :ending

  await sleep(1200ms)
  @phase = :over
}

// A release in another window is never reported.
task pause_when_away {
  loop {
    await Window.wait_for(["blur", "visibilitychange"])
    pause()
    @grips = []
  }
}

fn catch_up(now: F64) {
  // The speed comes in nowhere else, so it can change nothing but time.
  percent = @practice?.speed.percent else 100
  tick_ms = F64(@current.dance.tick_micros * 100 / percent) / 1000.0
  var time = max(@ticked_at else now, now - longest_frame_ms)
  while @phase == :playing and time + tick_ms <= now {
    time += tick_ms
    tick(time)
  }

  @ticked_at = time
}

fn tick(time: F64) {
  if @count_in > 0 {
    band.count(@current.dance, @count_in, time)
    @count_in -= 1
    return
  }

  @performance.play(@direction)
  band.follow(@current, @performance, time)
  if @practice is some(practice) {
    if practice.passage.is_played(@performance) { end_lap(time) }
  } else if @performance.ending() is some(ending) {
    band.finish(ending, time)
    if @player == :you {
      saved.note_stars(@current.dance, @current.stars(@performance).size)
    }

    @phase = :ending
  }
}

fn end_lap(time: F64) {
  band.hush(time)
  if edit @practice is some(practice) { practice.end_lap(@performance, is_own: @player == :you) }
  if @player == :you { rewind() } else { stop_watching() }
}
