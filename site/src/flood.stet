// The water in the picture: the leak, the flood, and the pump that works against them.
import ./bellows { priming_ticks }
import ./cellar { Depth, brim }
import ./session

// Where the surface is when the cellar is as dry as it gets, and when it reaches the reeds.
const dry_y = 380.0
const brim_y = 284.0

const pipe = "M 176 376 V 194 Q 176 176 194 176 H 292"

fn surface_y(depth: Depth) -> F64 { dry_y + (brim_y - dry_y) * F64(depth) / F64(brim) }

live surface = surface_y(session.performance.depth)

pub view Pump() {
  live gush = if session.is_under_way { session.performance.gush() } else { 0.0 }
  live primed = if session.performance.heard is none {
    0
  } else {
    min(100, session.performance.bellows.travel * 100 / priming_ticks)
  }

  <g class="pump">
    if @gush > 0.0 { <Jet gush={@gush}/> }
    <path class="glass" d={pipe}/>
    <path class="bore" d={pipe}/>
    <path class="column" d={pipe} pathLength="100" stroke-dasharray="{@primed} 101"/>
    if @gush > 0.0 { <path class="bubbles" d={pipe}/> }
    <g class="brass">
      <rect x="164" y="208" width="24" height="6" rx="2"/>
      <rect x="240" y="164" width="6" height="24" rx="2"/>
      <rect x="286" y="163" width="9" height="26" rx="3"/>
      <rect x="160" y="292" width="32" height="34" rx="7"/>
      <path d="M 166 368 h 20 l 7 14 h -34 Z"/>
    </g>
    <circle cx="176" cy="309" r="10" fill="#f6ead2"/>
    <path
      d="M 176 309 v -9"
      stroke="#a33"
      stroke-width="2"
      transform="rotate({(F64(@primed) + @gush * 140.0 - 120.0).round()} 176 309)"
    />
  </g>
}

view Jet(gush: F64) {
  live reach = (18.0 + gush * 70.0).round()
  live arc = "M 292 176 q {@reach * 0.8} 0 {@reach} 42"

  <path class="jet" d={@arc} stroke-width={(4.0 + gush * 10.0).round()}/>
  <path class="bubbles" d={@arc}/>
  <g class="foam" transform="translate({292.0 + @reach} 216) scale({(0.6 + gush).to_fixed(2)})">
    <circle cx="-9" r="5"/>
    <circle cy="-2" r="7"/>
    <circle cx="10" r="5"/>
  </g>
}

pub view Flood() {
  live leak = "M 257 246 q -26 0 -36 {(@surface - 244.0).round()}"

  <clipPath id="cellar-walls"><rect x="-256" y="152" width="512" height="236"/></clipPath>
  <path class="brim" d="M -256 {brim_y} H 256"/>
  <path d="M 274 238 l -9 5 l 4 4 l -13 1 l 6 8" fill="none" stroke="#0b111a" stroke-width="3"/>
  <path class="jet" d={@leak} stroke-width="6"/>
  <path class="bubbles" d={@leak}/>
  <g clip-path="url(#cellar-walls)">
    <g class="flood" transform="translate(0 {@surface.to_fixed(1)})">
      <g transform="translate(-150 0)"><Cat/></g>
      <path class="ripples" d="M -320 0 q 16 -4 32 0 {"t 32 0 ".repeat(19)} V 120 H -320 Z"/>
    </g>
  </g>
}

// The inn's cat has put to sea in the washtub.
view Cat() {
  <g class="afloat">
    <path
      d="M 12 -12 q 16 -4 11 -20"
      fill="none"
      stroke="#e08f45"
      stroke-width="4"
      stroke-linecap="round"
    />
    <ellipse cy="-13" rx="13" ry="11" fill="#e08f45"/>
    <path d="M -15 -27 v -14 l 7 5 h 6 l 7 -5 v 14 a 10 8 0 0 1 -20 0" fill="#eda35c"/>
    <path d="M -10 -30 v 2 M 0 -30 v 2" stroke="#1a1410" stroke-width="2.5" stroke-linecap="round"/>
    <path d="M -24 -11 h 48 l -5 19 h -38 Z" fill="#9aa5b5"/>
    <path
      d="M -25 -11 h 50 M -22 -3 h 44"
      stroke="#c9d2de"
      stroke-width="2"
      stroke-linecap="round"
    />
  </g>
}
