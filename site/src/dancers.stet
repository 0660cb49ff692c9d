// The dancers upstairs. Those nearest the door are the first to leave.
import math { pi }

import ./crowd { full_floor }
import ./session

const door_x = -234
const coat_hues = [352, 212, 160, 18, 282, 135, 200, 335]
const skin_lightness = [76, 44, 62, 78, 34, 70, 74, 52]

// They stand in couples.
fn spot(index: Int) -> Int { 216 - index / 2 * 114 - index % 2 * 38 }

pub view Dancers() {
  for index in 0..full_floor {
    has_left = index >= session.performance.crowd.dancers
    <g
      class="dancer"
      class.gone={has_left}
      style.translate="{if has_left { door_x } else { spot(index) }}px 139px"
    >
      <Dancer index={index}/>
    </g>
  }
}

view Dancer(index: Int) {
  // They stand still whenever the music stops.
  live beats = if session.is_sounding { session.beats } else { 0.0 }
  live swing = (@beats * pi).sin()
  live drift = (@beats * pi / 4.0).sin() * if index / 2 % 2 == 0 { 13.0 } else { -13.0 }
  live facing = if index % 2 == 0 { -1 } else { 1 }
  live is_cheering = session.performance.ending() == :finished
  live coat_hue = coat_hues[index]

  <g transform="translate({@drift.to_fixed(1)} {(@swing.abs() * -7.0).to_fixed(1)}) rotate({(@swing * 5.0).to_fixed(1)}) scale({@facing} 1)">
    <path
      class="legs"
      d="M -3 -26 L {(-4.0 - @swing * 7.0).round()} -2 h 4 M 3 -26 L {(4.0 + @swing * 7.0).round()} -2 h 4"
    />
    <g fill="hsl({@coat_hue} 52% 36%)" stroke="hsl({@coat_hue} 52% 28%)">
      if index % 2 == 0 {
        <path d="M -6 -53 H 6 L 5 -40 L {(16.0 - @swing * 4.0).round()} -13 Q 0 -8 {(-16.0 - @swing * 4.0).round()} -13 L -5 -40 Z"/>
      } else {
        <path d="M -8 -53 H 8 L 9 -24 H -11 Z"/>
      }
      if @is_cheering {
        <path class="arms" d="M -5 -50 L -15 -70 M 5 -50 L 15 -70"/>
      } else {
        <path class="arms" d="M -5 -50 l -10 8 l 8 6 M 5 -50 l 8 6 L 19 -49"/>
      }
    </g>
    <circle cy="-62" r="8" fill="hsl(24 55% {skin_lightness[index]}%)"/>
    <g fill="hsl(22 45% {12 + index * 17 % 26}%)">
      <path d="M 8 -64 A 8.5 8.5 0 1 0 -7 -57 Q -2 -64 8 -64"/>
      if index % 2 == 0 {
        <circle cx="-9" cy="-68" r="4.5"/>
      } else {
        <path d="M -8 -68 q 6 -8 15 -2 l 6 4 Z"/>
      }
    </g>
    <circle cx="4" cy="-61" r="1" fill="#1a1410"/>
  </g>
}
