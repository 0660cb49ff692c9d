// The tune as it scrolls past, with the bellows' track under it. Down is push, and up is pull.
import ./bellows { capacity, pints, ticks_per_step }
import ./chart { Pitch, needed_direction }
import ./crowd { Verdict }
import ./performance { Stroke }
import ./saved
import ./session
import ./track { Point }
import ./tune { Note }

const step_width = 32
const playhead_x = 140
const lane_top = 104
const lane_height = 168
const lane_bottom = lane_top + lane_height

// The viewBox is what a phone shows. A wider window sees further, up to this many steps.
const steps_behind = 5
const steps_ahead = 64
const widest = playhead_x + steps_ahead * step_width

fn x_of(tick: Int) -> F64 { F64(tick * step_width) / F64(ticks_per_step) }
fn y_of(air: Int) -> F64 { F64(lane_bottom) - F64(air * lane_height) / F64(capacity) }

fn place(point: Point) -> Text {
  "{x_of(point.tick).to_fixed(1)} {y_of(point.air).to_fixed(1)}"
}

// The name of the class that colors a note.
pub fn need_of(pitch: Pitch) -> Literal {
  match needed_direction(pitch) {
    some(:push) => "push"
    some(:pull) => "pull"
    none => "either"
  }
}

pub view Roll() {
  live first_step = session.playhead.floor_div(ticks_per_step) - steps_behind
  live last_step = @first_step + steps_behind + steps_ahead
  live bar = session.current.dance.bar
  live notes_before = session.practice?.passage.notes_before else 0

  <svg
    class="roll"
    viewBox="0 0 620 292"
    preserveAspectRatio="xMinYMid meet"
    role="img"
    aria-label="The notes to come, and the air in the bellows"
  >
    <Grain/>
    <rect class="lane" y={lane_top} width={widest} height={lane_height}/>
    <text class="limit-name" x="10" y={lane_top + 19}>"fully open"</text>
    <text class="limit-name" x="10" y={lane_bottom - 9}>"fully shut"</text>
    <g
      class="scroll"
      transform="translate({(F64(playhead_x) - x_of(session.playhead)).to_fixed(1)})"
    >
      for i, note in session.current.notes key i {
        if note.start + note.length < @first_step or note.start > @last_step { continue }
        <NoteColumn
          note={note}
          verdict={session.performance.verdicts.get(i - @notes_before)}
          is_left_out={not session.includes_bar(note.start / @bar + 1)}
        />
      }
      for step in max(0, @first_step)..=min(@last_step, session.performance.tune.steps.size) {
        if step % @bar != 0 { continue }
        <path class="barline" d="M {step * step_width} 6 V {lane_bottom}"/>
        if step < session.performance.tune.steps.size {
          <text class="bar-number" x={step * step_width + 5} y={lane_bottom + 19}>
            "{step / @bar + 1}"
          </text>
        }
      }
      if saved.shows_chalk or session.player == :old_hand { <Chalk/> }
      for i, stroke in session.performance.strokes key i {
        if stroke.start + stroke.ticks >= @first_step * ticks_per_step {
          <StrokeLine stroke={stroke}/>
        }
      }
    </g>
    <path class="limit" d="M 0 {lane_top} H {widest} M 0 {lane_bottom} H {widest}"/>
    if session.is_playing and session.count_in > 0 { <CountIn/> }
    <path class="playhead" d="M {playhead_x} 4 V {lane_bottom + 14}"/>
    <g transform="translate({(F64(playhead_x) - x_of(session.playhead)).to_fixed(1)})"><Bead/></g>
  </svg>
}

view CountIn() {
  live beats_left = session.count_in.ceil_div(session.current.dance.beat * ticks_per_step)

  <text class="count-in" x={playhead_x / 2} y={lane_top + lane_height / 2 + 26}>
    "{@beats_left}"
  </text>
  if session.practice is not none { <StrokeUnderWay/> }
}

// A lap may begin in the middle of a stroke, which goes on only if the player keeps to it.
view StrokeUnderWay() {
  live direction = session.performance.strokes.last()?.direction

  <text class="under-way {@direction?.name else "either"}" x={playhead_x / 2} y={lane_top - 12}>
    match @direction {
      some(:push) => "▼ Pushing"
      some(:pull) => "▲ Pulling"
      none => "At rest"
    }
  </text>
}

// The stripes behind a note slope the way that the bellows have to go.
view Grain() {
  live rise = lane_height * ticks_per_step / capacity

  <defs>
    <pattern id="push-grain" width={step_width} height={@rise} patternUnits="userSpaceOnUse">
      <path class="grain push" d="M 0 0 L {step_width} {@rise}"/>
    </pattern>
    <pattern id="pull-grain" width={step_width} height={@rise} patternUnits="userSpaceOnUse">
      <path class="grain pull" d="M 0 {@rise} L {step_width} 0"/>
    </pattern>
  </defs>
}

view NoteColumn(note: Note, verdict: Verdict?, is_left_out: Bool) {
  live need = need_of(note.pitch)
  live width = note.length * step_width
  live head_y = 80 - Int(note.pitch) * 4

  <g
    class="note {@need} {verdict?.name else "coming"}"
    class.left-out={is_left_out}
    transform="translate({note.start * step_width})"
  >
    if @need != "either" {
      <rect class="band" y={lane_top} width={@width} height={lane_height}/>
      <rect class="stripes" y={lane_top} width={@width} height={lane_height}/>
    }
    <g transform="translate(16 {@head_y})">
      if @need == "push" { <path class="head" d="M -9 9 L 0 20 L 9 9 Z"/> }
      if @need == "pull" { <path class="head" d="M -9 -9 L 0 -20 L 9 -9 Z"/> }
      <rect class="head" x="-14" y="-12" width={@width - 4} height="24" rx="12"/>
      <text y="5">{note.pitch.letter}</text>
    </g>
  </g>
}

view Chalk() {
  live old_hand = session.practice?.passage.old_hand else session.current.old_hand

  <polyline class="chalk" points={track.turns(@old_hand).map(place).join(" ")}/>
}

view StrokeLine(stroke: Stroke) {
  for i, leg in track.legs(stroke) key i {
    <path class="leg {leg.stage.name}" d="M {place(leg.from)} L {place(leg.to)}"/>
  }
}

// The bellows as they are now, and where they're heading.
view Bead() {
  live ahead =
    track.forecast(session.performance.bellows, session.direction, session.performance.tick)
  live is_stalled = @ahead.from == @ahead.limit
  live lifted = pints(session.performance.strokes.last()?.drops else 0)

  if not @is_stalled {
    <path class="forecast" d="M {place(@ahead.from)} L {place(@ahead.limit)}"/>
    <path
      class="out-of-air"
      transform="translate({place(@ahead.limit)})"
      d="M -6 -6 l 12 12 m 0 -12 l -12 12"
    />
  }
  if @ahead.first_water is some(point) {
    <path
      class="first-water"
      transform="translate({place(point)})"
      d="M 0 -11 Q 7 -2 7 2 A 7 7 0 0 1 -7 2 Q -7 -2 0 -11"
    />
  }
  <g
    class="bead {session.direction.name}"
    class.stalled={@is_stalled}
    transform="translate({place(@ahead.from)})"
  >
    <circle r="10"/>
    if @is_stalled {
      <text x="18" y={if session.direction == :push { -14 } else { 26 }}>
        if session.direction == :push { "Out of air! Let go" } else { "Out of air! Hold" }
      </text>
    } else if @lifted > 0 {
      <text x="-14" y={if session.direction == :push { 20 } else { -10 }} text-anchor="end">
        "+{@lifted}"
      </text>
    }
  </g>
}
