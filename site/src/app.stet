// A game in which the player pushes and pulls an accordion that's also a cellar's pump.
import icons { Icon }

import ./cards { Card }
import ./controls { Surface }
import ./gauges { Gauges }
import ./legend { Legend }
import ./roll { Roll }
import ./scene { Scene }
import ./session
import ./speaker { Speaker }
import ./synth { Synth }

with Speaker = Synth {}

view Page() {
  <main
    class="game dark is-{session.phase.name}"
    on.keydown={controls.key_down(event)}
    on.keyup={controls.key_up(event)}
  >
    <header class="masthead"><h1>"The Bilge Accordion"</h1></header>
    <Surface class="stage"><Scene/></Surface>
    <Card/>
    <Gauges>
      if session.phase == :playing {
        <button on.click={session.pause()}><Icon name={icons.pause}/>"Pause"</button>
      }
    </Gauges>
    <Surface class="score"><Roll/></Surface>
    <Surface class="foot"><Legend/></Surface>
  </main>
}
