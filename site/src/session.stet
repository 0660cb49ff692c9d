// The dance that's on the page, and the clock that drives it.
import ./band
import ./bellows { ticks_per_step }
import ./chart { Direction }
import ./clock
import ./gig { Gig }
import ./link
import ./passage { Bars, Passage }
import ./performance { Performance }
import ./practice { Practice, Speed }
import ./saved
import ./speaker { Speaker }
import ./suggestion

pub type Phase = ready | playing | paused | ending | over

// The old hand plays by the tune's own plan.
pub type Player = you | old_hand

// Something that's holding the bellows in. They open again only once every grip has let go.
pub type Grip = key(Text) | pointer(Int)

data Place { phase: Phase, performance: Performance }

pub var current = link.in_address().deal()
pub var performance = @current.begin()
pub var phase = Phase.ready
pub var player = Player.you

// This is set from Practise until Stop practising. The bars are first chosen in the phase that
// Practise was pressed in, so a dance that's over keeps its drawing until a lap starts.
pub var practice: Practice? = none

// What to go back to, while the old hand plays a lap.
var set_aside: Place? = none

// The ticks that are left before the tune starts, or goes on after a pause.
pub var count_in = full_count_in()

// These follow the player's hands in every phase, since a key may be held right through a pause.
var grips: List<Grip> = []

pub live direction = match @player {
  :you => if @grips.is_empty() { Direction.pull } else { Direction.push }
  :old_hand if @performance.ending() is none => @performance.planned_direction()
  :old_hand => @performance.bellows.direction
}

// Where the playhead is in the tune, in ticks.
pub live playhead = @performance.tick - @count_in

// The same in beats, for whatever moves in time to the music.
pub live beats = F64(@playhead) / F64(@current.dance.beat * ticks_per_step)

pub live is_under_way = @phase == :playing and @count_in == 0
pub live is_sounding = @is_under_way and @performance.heard is not none
pub live pressed_key = if @is_under_way { @performance.fingered } else { none }

fn full_count_in() -> Int { @current.dance.count_in_steps() * ticks_per_step }

pub fn includes_bar(bar: Int) -> Bool { @practice?.passage.bars.has(bar) else true }

pub fn load(gig: Gig) {
  @current = gig
  stop()
}

pub fn stop() {
  pause()
  @practice = none
  @set_aside = none
  rewind()
  @player = :you
  @phase = :ready
}

pub fn start(by: Player = :you) {
  stop()
  @player = by
  resume()
}

// Starts the dance, or the lap, from its top.
pub fn start_over() {
  rewind()
  resume()
}

fn rewind() {
  @performance = @practice?.passage.opening else @current.begin()
  @count_in = full_count_in()
}

pub fn offer_practice() {
  bars = if @phase == :over {
    suggestion.after(@current, @performance)
  } else {
    suggestion.first_bars
  }

  choose_practice(bars, :three_quarters)
}

pub fn choose_practice(bars: Bars, speed: Speed) {
  @practice = Practice(Passage(@current, bars), speed)
  if @phase != :over { rewind() }
}

pub fn watch_lap() {
  @set_aside = Place { phase: @phase, performance: @performance }
  @player = :old_hand
  start_over()
}

pub fn stop_watching() {
  place = @set_aside.take() else return stop()
  pause()
  @phase = place.phase
  @performance = place.performance
  @player = :you
}

pub fn pause() {
  if @phase != :playing { return }
  band.hush(clock.latest_tick())
  @count_in = full_count_in()
  @phase = :paused
}

pub fn resume() {
  Speaker.wake()
  clock.restart()
  @phase = :playing
}

// The tune first catches up to the event, so that a turn lands when it was made and not at a frame.
pub fn hold(grip: Grip, time: F64) {
  // A held key's repeats aren't turns, and would hurry the tune through a freeze.
  if @grips.has(grip) { return }
  catch_up(time)
  @grips.push(grip)
}

pub fn let_go(grip: Grip, time: F64) {
  catch_up(time)
  @grips.retain(other => other != grip)
}

// For when an open list or the browser's menu takes the input. A release there is never reported.
pub fn let_go_of_all(time: F64) {
  catch_up(time)
  @grips = []
}

task keep_time {
  run while @phase == :playing

  loop { catch_up(await Window.next_frame()) }
}

// The result waits a moment, so that one press too many doesn't land on its buttons.
task show_result {
  run while @phase == :ending

  await sleep(1200ms)
  @phase = :over
}

// A release in another window is never reported.
task pause_when_away {
  loop {
    await Window.wait_for(["blur", "visibilitychange"])
    pause()
    @grips = []
  }
}

fn catch_up(now: F64) {
  // The speed comes in nowhere else, so it can change nothing but time.
  percent = @practice?.speed.percent else 100
  tick_ms = F64(@current.dance.tick_micros * 100 / percent) / 1000.0
  while @phase == :playing {
    time = clock.next_tick(now, tick_ms) else return
    tick(time)
  }
}

fn tick(time: F64) {
  if @count_in > 0 {
    band.count(@current.dance, @count_in, time)
    @count_in -= 1
    return
  }

  @performance.play(@direction)
  band.follow(@current, @performance, time)
  if @practice is some(practice) {
    if practice.passage.is_played(@performance) { end_lap(time) }
  } else if @performance.ending() is some(ending) {
    band.finish(ending, time)
    if @player == :you {
      saved.note_stars(@current.dance, @current.stars(@performance).size)
    }

    @phase = :ending
  }
}

fn end_lap(time: F64) {
  band.hush(time)
  if edit @practice is some(practice) { practice.end_lap(@performance, is_own: @player == :you) }
  if @player == :you { rewind() } else { stop_watching() }
}
