// The player, sitting on a barrel with the accordion, which is plumbed into the pump.
import math { pi }

import ./bellows { Air, capacity }
import ./cellar { brim }
import ./chart { Key }
import ./session

const folds = 9
const shut_width = 26.0
const open_width = 164.0

type Mood = content | wincing | gasping | worried

// How far each end of the bellows is from the middle.
fn reach_of(air: Air) -> F64 {
  ((shut_width + (open_width - shut_width) * F64(air) / F64(capacity)) * 5.0).round() / 10.0
}

fn mood() -> Mood {
  if session.performance.tick > 0 and session.performance.heard is none { return :gasping }
  if session.performance.verdicts.last() == :wrong { return :wincing }
  if session.performance.depth > brim * 4 / 5 { :worried } else { :content }
}

pub view Accordionist() {
  live reach = reach_of(session.performance.bellows.air)
  live nod = (session.beats * pi).sin()

  <g transform="translate(-10 252)">
    <Seat/>
    <path class="hose" d="M {@reach + 16.0} 28 C {@reach + 16.0} 84 140 96 174 58"/>
    <path class="hose ribs" d="M {@reach + 16.0} 28 C {@reach + 16.0} 84 140 96 174 58"/>
    <path class="jersey" d="M -32 44 V -24 Q -32 -44 -12 -46 H 12 Q 32 -44 32 -24 V 44 Z"/>
    for side in [-1, 1] {
      <path
        class="sleeve"
        transform="scale({side} 1)"
        d="M 22 -35 Q {@reach * 0.6 + 62.0} -46 {@reach + 36.0} 0"
      />
    }
    <g transform="translate(0 -46) rotate({(@nod * 5.0).to_fixed(1)})"><Head mood={mood()}/></g>
    <Folds reach={@reach}/>
    <g transform="translate({-@reach} 0)"><TrebleEnd/></g>
    <g class="bass-end" transform="translate({@reach} 0)"><BassEnd/></g>
  </g>
}

view Seat() {
  <path class="barrel" d="M -34 50 Q -46 93 -34 136 H 34 Q 46 93 34 50 Z"/>
  <path class="hoops" d="M -37 64 H 37 M -37 122 H 37"/>
  for side in [-1, 1] {
    <g transform="scale({side} 1)">
      <path class="trousers" d="M 14 40 L 40 52 L 36 84"/>
      <path class="boot" d="M 26 80 H 47 L 46 100 Q 60 102 60 112 H 27 Z"/>
    </g>
  }
}

view Head(mood: Mood) {
  <g class="head {mood.name}" transform="translate(0 -17)">
    <circle class="skin" r="19"/>
    <path class="beard" d="M -19 0 Q -21 27 0 28 Q 21 27 19 0 Q 14 9 0 6 Q -14 9 -19 0"/>
    <circle cy="3" r="4" fill="#e08c74"/>
    match mood {
      :content => <path
        class="features"
        d="M -12 -3 q 4 -5 8 0 M 4 -3 q 4 -5 8 0 M -6 13 q 6 6 12 0"
      />
      :wincing => <path
        class="features"
        d="M -12 -7 l 7 3 l -7 3 M 12 -7 l -7 3 l 7 3 M -7 15 l 4 -3 l 4 3 l 5 -3"
      />
      :worried => <path class="features" d="M -8 -4 v 3 M 8 -4 v 3 M -6 16 q 6 -5 12 0"/>
      :gasping => <path class="features" d="M -8 -6 v 5 M 8 -6 v 5 M 0 11 a 4 5 0 1 0 0.1 0"/>
    }
    <path
      class="boot"
      d="M -27 -7 Q -20 -13 -17 -14 Q -15 -30 0 -30 Q 15 -30 17 -14 Q 20 -13 27 -7 Q 0 -14 -27 -7"
    />
  </g>
}

// The folds arch a little, and more so the further they're pulled.
view Folds(reach: F64) {
  live width = reach * 2.0 / F64(folds)

  <g class="folds {session.direction.name}">
    for i in 0..folds {
      arch = (F64(i) + 0.5) / F64(folds) * pi
      <g transform="translate({(F64(i) * @width - reach).to_fixed(1)} {(arch.sin() * reach * -0.07).to_fixed(1)}) scale({(@width / 2.0).to_fixed(2)} 1)">
        <path class="lit" d="M -0.05 -26 L 1 -32 V 32 L -0.05 26 Z"/>
        <path class="shaded" d="M 2.05 -26 L 1 -32 V 32 L 2.05 26 Z"/>
        <path class="ridge" d="M 1 -32 V 32"/>
      </g>
    }
  </g>
}

view TrebleEnd() {
  <rect class="case" x="-30" y="-34" width="30" height="68" rx="5"/>
  for key in Key.all {
    <circle
      class="button"
      class.down={session.pressed_key == key}
      cx={if key.row == :outer { -20 } else { -10 }}
      cy={key.place * 4 - 24}
      r="3"
    />
  }
  <ellipse class="skin" cx="-33" cy={(session.pressed_key?.place else 6) * 3 - 18} rx="9" ry="8"/>
}

view BassEnd() {
  <rect class="case" y="-34" width="28" height="68" rx="5"/>
  <path
    class="fretwork"
    d="M 12 -24 l 5 8 l -5 8 l 5 8 l -5 8 l 5 8 l -5 8 l -5 -8 l 5 -8 l -5 -8 l 5 -8 l -5 -8 Z"
  />
  <ellipse class="skin" cx="31" rx="8" ry="10"/>
}
