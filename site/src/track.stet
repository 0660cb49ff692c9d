// The line that the bellows draw through a tune, as points of time and air.
import ./bellows { Air, Bellows, capacity, priming_ticks }
import ./chart { Direction }
import ./performance { Performance, Stroke }

pub data Point { tick: Int, air: Air }

// A stroke fills the pipe, then lifts water, and then stalls if it reaches a limit.
pub type Stage = priming | lifting | stalled

pub data Leg { stage: Stage, from: Point, to: Point }

fn Point.moved(self, direction: Direction, ticks: Int) -> Point {
  air = if direction == :pull { @air + ticks } else { @air - ticks }
  Point { tick: @tick + ticks, air: air.clamp(0, capacity) }
}

pub fn legs(stroke: Stroke) -> List<Leg> {
  start = Point { tick: stroke.start, air: stroke.air }
  end = start.moved(stroke.direction, stroke.ticks)
  travel = (end.air - start.air).abs()
  primed = start.moved(stroke.direction, min(travel, priming_ticks))
  stalled = start.moved(stroke.direction, travel)
  [
    Leg { stage: :priming, from: start, to: primed },
    Leg { stage: :lifting, from: primed, to: stalled },
    Leg { stage: :stalled, from: stalled, to: end },
  ].filter(leg => leg.to.tick > leg.from.tick)
}

// The points at which the bellows started, turned and finished.
pub fn turns(performance: Performance) -> List<Point> {
  performance.strokes.map(stroke => Point { tick: stroke.start, air: stroke.air })
    + [Point { tick: performance.tick, air: performance.bellows.air }]
}

// Where the bellows will go from this tick if they keep to this direction.
pub data Forecast { from: Point, limit: Point, first_water: Point? }

pub fn forecast(bellows: Bellows, direction: Direction, tick: Int) -> Forecast {
  from = Point { tick, air: bellows.air }
  room = bellows.room(direction)
  to_prime = priming_ticks - if direction == bellows.direction { bellows.travel } else { 0 }
  first_water = if 0 < to_prime < room { some(from.moved(direction, to_prime)) } else { none }
  Forecast { from, limit: from.moved(direction, room), first_water }
}
