// The key chart, drawn as the right hand's two rows of keys.
import ./chart { Direction, Key, Pitch }

const key_spacing = 23

// Each key shows its pull note above its push note, as on the roll. The reed that's sounding is
// lit.
pub view Keyboard(pressed: Key? = none, sounding: Direction? = none) {
  <svg
    class="keyboard"
    viewBox="0 0 324 92"
    role="img"
    aria-label="The key chart. {describe_keys()}"
  >
    for key in Key.all {
      <g
        class="key"
        class.down={pressed == key}
        transform="translate({24 + key.place * key_spacing} {if key.row == :inner { 25 } else { 66 }})"
      >
        for direction in [Direction.pull, Direction.push] {
          <Reed
            pitch={key.pitch(direction)}
            direction={direction}
            is_lit={pressed == key and sounding == direction}
          />
        }
      </g>
    }
  </svg>
}

view Reed(pitch: Pitch, direction: Direction, is_lit: Bool) {
  <g class="reed {direction.name}" class.lit={is_lit}>
    <path d="M -21 0 A 21 21 0 0 {if direction == :pull { 1 } else { 0 }} 21 0 Z"/>
    <text y={if direction == :pull { -4 } else { 15 }}>
      {pitch.letter}
    </text>
  </g>
}

fn describe_keys() -> Text {
  Key.all.map(key => "Push {key.push.letter}, pull {key.pull.letter}.").join(" ")
}
