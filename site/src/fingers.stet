// What the automatic fingers are doing, beside the roll.
import ./keyboard { Keyboard }
import ./session

pub view Fingers() {
  live direction = session.performance.bellows.direction

  <aside class="fingers" aria-label="The fingers">
    <h3>"The fingers"</h3>
    <Keyboard
      pressed={session.pressed_key}
      sounding={if session.is_sounding { some(@direction) } else { none }}
    />
    <p>{commentary()}</p>
  </aside>
}

fn commentary() -> Text {
  if session.pressed_key is none { return "Each key has a pull note and a push note." }
  heard = session.performance.heard else return "No air, so no note."
  wanted = session.performance.wanted()
  if heard == wanted {
    "Sounding {heard.letter}"
  } else {
    "Sounding {heard.letter}, but the tune wants {wanted.letter}"
  }
}
