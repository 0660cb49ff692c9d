// Divides the time that passes into ticks. Times are in milliseconds, on the frames' clock.

// If the page freezes for longer than this, the tune waits for it.
const longest_frame_ms = 250.0

var ticked_at: F64? = none

// Ticks are counted afresh from the next time that one is asked for.
pub fn restart() { @ticked_at = none }

pub fn latest_tick() -> F64 { @ticked_at else 0.0 }

// Moves on by a tick and returns its time, unless that's still to come.
pub fn next_tick(now: F64, tick_ms: F64) -> F64? {
  latest = max(@ticked_at else now, now - longest_frame_ms)
  is_due = latest + tick_ms <= now
  @ticked_at = if is_due { latest + tick_ms } else { latest }
  if is_due { @ticked_at } else { none }
}
