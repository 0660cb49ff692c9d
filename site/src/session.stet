// Takes the player from place to place, and plays the ticks of each dance and lap.
import ./band
import ./bellows { ticks_per_step }
import ./chart { Direction }
import ./clock
import ./gig { Gig }
import ./link
import ./passage { Bars, Passage }
import ./performance { Ending, Performance }
import ./place { Place, Player, SetAside, Stage }
import ./practice { Practice, Speed }
import ./saved
import ./speaker { Speaker }
import ./stars
import ./suggestion

pub var current = link.in_address().deal()
pub var place = Place.welcome
pub var performance = @current.begin()

// The ticks that are left before the tune starts, or goes on after a pause.
pub var count_in = full_count_in()

// The way that the player's hands are working the bellows, whether or not a tune is playing.
var steered = Direction.pull

pub live player = @place.player()
pub live practice = if @place is :practice(practice, _) { some(practice) } else { none }
pub live is_playing = @place.pace() == :playing

pub live direction = match @player {
  :you => @steered
  :old_hand if @performance.ending() is none => @performance.route_direction()
  :old_hand => @performance.bellows.direction
}

// Where the playhead is in the tune, in ticks.
pub live playhead = @performance.tick - @count_in

// The same in beats, for whatever moves in time to the music.
pub live beats = F64(@playhead) / F64(@current.dance.beat * ticks_per_step)

pub live is_under_way = @is_playing and @count_in == 0
pub live is_sounding = @is_under_way and @performance.heard is not none
pub live pressed_key = if @is_under_way { @performance.fingered } else { none }

fn full_count_in() -> Int { @current.dance.count_in_steps() * ticks_per_step }

pub fn includes_bar(bar: Int) -> Bool { @practice?.passage.bars.has(bar) else true }

pub fn load(gig: Gig) {
  @current = gig
  stop()
}

// Drops whatever is going on, and goes back to the opening card.
pub fn stop() {
  pause()
  @place = :welcome
  rewind()
}

pub fn start_dance(by: Player = :you) { start(:dance(by, :playing)) }

pub fn start_lap(practice: Practice) { start(:practice(practice, :own_lap(:playing))) }

// Starts the paused dance or lap again, with the same player.
pub fn start_over() { start(@place) }

fn start(next: Place) {
  @place = next
  rewind()
  resume()
}

// Goes back to the top of the dance, or of the lap.
fn rewind() {
  @performance = @practice?.passage.opening else @current.begin()
  @count_in = full_count_in()
}

pub fn pause() {
  if not @is_playing { return }
  band.hush(clock.latest_tick())
  @count_in = full_count_in()
  @place.set_pace(:paused)
}

pub fn resume() {
  Speaker.wake()
  clock.restart()
  @place.set_pace(:playing)
}

pub fn toggle_pause() {
  if @place.pace() == :paused { resume() } else { pause() }
}

pub fn offer_practice() {
  is_after_dance = @place is :result(_)
  bars = if is_after_dance {
    suggestion.after(@current, @performance)
  } else {
    suggestion.first_bars
  }

  set_up_practice(bars, :three_quarters, :choosing(is_after_dance))
}

pub fn set_up_practice(bars: Bars, speed: Speed, stage: Stage) {
  @place = :practice(Practice(Passage(@current, bars), speed), stage)
  if not @place.shows_review() { rewind() }
}

pub fn watch_lap(practice: Practice, from: Stage) {
  set_aside = SetAside { stage: from, performance: @performance }
  start(:practice(practice, :old_hands_lap(:playing, set_aside)))
}

pub fn stop_watching() {
  pause()
  match @place {
    :practice(practice, :old_hands_lap(_, set_aside)) => {
      @performance = set_aside.performance
      @place = :practice(practice, set_aside.stage)
    }
    // Its whole dance sets nothing aside, so that leads back to the opening card.
    else => stop()
  }
}

// The ticks up to this time are first played the way that the bellows were going.
pub fn steer(direction: Direction, time: F64) {
  catch_up(time)
  @steered = direction
}

task keep_time {
  run while @is_playing

  loop { catch_up(await Window.next_frame()) }
}

fn catch_up(now: F64) {
  // The speed comes in nowhere else, so it can change nothing but time.
  percent = @practice?.speed.percent else 100
  tick_ms = F64(@current.dance.tick_micros * 100 / percent) / 1000.0
  while @is_playing {
    time = clock.next_tick(now, tick_ms) else return
    tick(time)
  }
}

fn tick(time: F64) {
  if @count_in > 0 {
    band.count(@current.dance, @count_in, time)
    @count_in -= 1
    return
  }

  @performance.play(@direction)
  band.follow(@current, @performance, time)
  if @practice is some(practice) {
    if practice.passage.is_played(@performance) { end_lap(time) }
  } else if @performance.ending() is some(ending) {
    end_dance(ending, time)
  }
}

fn end_lap(time: F64) {
  band.hush(time)
  is_own = @player == :you
  if edit @place is :practice(practice, _) { practice.end_lap(@performance, is_own) }
  if is_own { rewind() } else { stop_watching() }
}

fn end_dance(ending: Ending, time: F64) {
  band.finish(ending, time)
  if @player == :you {
    saved.note_stars(@current.dance, stars.earned(@current, @performance).size)
  }

  @place = :ending(@player)
}

// The result waits a moment, so that one press too many doesn't land on its buttons.
task show_result {
  run while @place is :ending(_)

  await sleep(1200ms)
  @place = :result(@player)
}
